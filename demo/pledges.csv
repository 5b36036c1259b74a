time,donor,amount,cause
19:00:00,Grace Moreau,100,Roof
19:00:42,Ines Lopez,20,Youth Club
19:01:24,Carlos Reyes,250,Roof
19:02:06,Vic Jones,500,Youth Club
19:02:48,Luis Evans,250,Youth Club
19:03:30,Noor Lopez,20,Youth Club
19:04:12,Elif Haddad,50,Youth Club
19:04:54,Carlos Kim,25,Food Pantry
19:05:36,Bo Reyes,60,Roof
19:06:18,Anonymous,50,Roof
19:07:00,Luis Haddad,500,Food Pantry
19:07:42,Priya Lopez,50,Roof
19:08:24,Ines Evans,50,Food Pantry
19:09:06,Wen Novak,100,Roof
19:09:48,Bo Moreau,50,Roof
19:10:30,Grace Flores,50,Roof
19:11:12,Omar Ortiz,100,Roof
19:11:54,Priya Evans,50,Youth Club
19:12:36,Kate Evans,50,Roof
19:13:18,Hiro Patel,100,Roof
19:14:00,Elif Reyes,75,Roof
19:14:42,Dee Abbott,25,Roof
19:15:24,Hiro Ito,20,Roof
19:16:06,Grace Baker,250,Roof
19:16:48,Ann Novak,100,Roof
19:17:30,Tariq Evans,100,Roof
19:18:12,Anonymous,100,Food Pantry
19:18:54,Hiro Novak,100,Roof
19:19:36,Femi Jones,50,Roof
19:20:18,Elif Moreau,25,Youth Club
19:21:00,Ines Ortiz,40,Food Pantry
19:21:42,Zoë Flores,150,Roof
19:22:24,Sam Patel,100,Roof
19:23:06,Vic Ortiz,50,Food Pantry
19:23:48,Kate Kim,75,Food Pantry
19:24:30,Carlos Ito,20,Roof
19:25:12,Sam Evans,75,Food Pantry
19:25:54,Jamal Kim,50,Food Pantry
19:26:36,Uma Baker,60,Roof
19:27:18,Luis Abbott,100,Roof
19:28:00,Omar Haddad,20,Roof
19:28:42,Hiro Baker,50,Youth Club
19:29:24,Femi Baker,50,Roof
19:30:06,Anonymous,40,Roof
19:30:48,Noor Ito,75,Youth Club
19:31:30,Hiro Silva,25,Youth Club
19:32:12,Carlos Jones,20,Youth Club
19:32:54,Priya Kim,100,Roof
19:33:36,Ines Jones,100,Food Pantry
19:34:18,Ann Diaz,500,Roof
19:35:00,Ines Flores,100,Food Pantry
19:35:42,Rosa Flores,25,Food Pantry
19:36:24,Vic Abbott,50,Roof
19:37:06,Ines Patel,50,Youth Club
19:37:48,Omar Ito,150,Food Pantry
19:38:30,Wen Haddad,40,Youth Club
19:39:12,Luis Novak,60,Food Pantry
19:39:54,Mei Abbott,100,Roof
19:40:36,Sam Abbott,150,Youth Club
19:41:18,Ines Diaz,50,Food Pantry
19:42:00,Anonymous,100,Roof
19:42:42,Mei Patel,60,Youth Club
19:43:24,Elif Kim,150,Roof
19:44:06,Grace Lopez,20,Food Pantry
19:44:48,Ines Moreau,500,Roof
19:45:30,Hiro Gupta,40,Youth Club
19:46:12,Bo Evans,150,Roof
19:46:54,Carlos Flores,60,Roof
19:47:36,Bo Flores,250,Food Pantry
19:48:18,Noor Chen,100,Food Pantry
19:49:00,Sam Ortiz,250,Food Pantry
19:49:42,Vic Ito,500,Food Pantry
19:50:24,Omar Novak,50,Roof
19:51:06,Priya Diaz,50,Roof
19:51:48,Tariq Haddad,20,Youth Club
19:52:30,Noor Haddad,25,Food Pantry
19:53:12,Jamal Novak,40,Food Pantry
19:53:54,Anonymous,500,Roof
19:54:36,Femi Kim,100,Roof
19:55:18,Zoë Jones,500,Roof
19:56:00,Uma Patel,25,Youth Club
19:56:42,Femi Novak,60,Food Pantry
19:57:24,Tariq Baker,500,Food Pantry
19:58:06,Sam Silva,20,Roof
19:58:48,Mei Jones,20,Roof
20:00:03,Wen Reyes,500,Youth Club
20:00:10,Femi Evans,400,Roof
20:00:17,Kate Chen,100,Youth Club
20:00:24,Mei Haddad,200,Roof
20:00:31,Rosa Novak,250,Youth Club
20:00:38,Jamal Chen,200,Roof
20:00:45,Priya Patel,200,Food Pantry
20:00:52,Femi Lopez,1000,Roof
20:00:59,Jamal Diaz,250,Food Pantry
20:01:06,Anonymous,150,Food Pantry
20:01:13,Bo Novak,1000,Roof
20:01:20,Grace Jones,200,Roof
20:01:27,Hiro Reyes,200,Youth Club
20:01:34,Rosa Kim,200,Food Pantry
20:01:41,Grace Novak,500,Food Pantry
20:01:48,Dee Ito,200,Roof
20:01:55,Jamal Haddad,250,Food Pantry
20:02:02,Femi Abbott,1000,Roof
20:02:09,Wen Evans,400,Roof
