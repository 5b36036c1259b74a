# Matched Giving Thermometer

A full-screen display for a fundraising night. SPEC.md says what it's for.
