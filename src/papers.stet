// Writes the statements and the tables into a new folder.
import file_trees { TreeWriter }
import system
import ./books
import ./letter
import ./money { dollars }
import ./night { Night, Pledge }
import ./problem { Problem }
import ./statement { Statement }

// Returns a line for each sponsor, with their statement's name and what they pay.
pub fn write(night: Night, folder: Path) -> List<Text> {
  // **Nothing is written while a pledge is to fix or dated later,** and no other pledge is in the
  // way.
  claim (fails Unsettled)
    == night.pledges.any(pledge => pledge.standing is :faulty(_) | :waiting(_))
  claim before file_trees.save_tree_with(_, _, _) {
    night.pledges.all(pledge => pledge.standing is :counted(_) | :withdrawn)
  }

  reasons = reasons_to_wait(night.pledges)
  if not reasons.is_empty() { fail Unsettled { reasons } }
  save(night, folder) catch e {
    fail Problem { message: "can't write the papers: {e.operator_message()}" }
  }

  accounts = night.tally.accounts
  List.filled_by(accounts.size, index => {
    "{statement_name(index)}: {accounts[index].name} pays {dollars(accounts[index].paid)}"
  })
}

// Has a message for each row that doesn't count yet.
pub data Unsettled { reasons: List<Text> }

// One missing gift can change what every later gift drew.
fn reasons_to_wait(pledges: [Pledge]) -> List<Text> {
  pledges.filter_map(pledge => match pledge.standing {
    :faulty(reason) => some("row {pledge.row.number} is to fix: {reason}")
    :waiting(gift) => some("row {pledge.row.number} is dated later: {gift.at.with_date()}")
    :counted(_) | :withdrawn => none
  })
}

fn statement_name(sponsor_index: Size) -> Text { "sponsor-{sponsor_index + 1}.txt" }

// The folder is filled under another name, and takes its own only if that's still free.
fn save(night: Night, folder: Path) {
  appeal = night.appeal
  gifts = night.arrivals.map(arrival => arrival.gift)
  options = system.TreeOptions {
    max_total_bytes: Size.largest(),
    max_entries: Size.largest(),
    mode: 0o666,
  }

  file_trees.save_tree_with(folder, options, (edit tree) => {
    for index, sponsor in appeal.sponsors {
      statement = Statement.new(sponsor, appeal.causes.size, gifts)
      add_paper(edit tree, statement_name(index), letter.text(statement, night))
    }

    add_paper(edit tree, "causes.csv", books.causes_table(night))
    add_paper(edit tree, "donors.csv", books.donors_table(night))
  })
}

fn add_paper(edit tree: TreeWriter, name: Str, text: Str) { tree.add_file(name, add => add(text)) }
