// Loads what a combination needs of its lenders, which are the proposals that `use_from` names.
import sql { Row }
import server/db { Tx }
import ./access
import ./finishes { Finish }
import ./palettes { Choice, SavedFinish }
import ./proposals
import ./refusals { Refusal }

data FinishRow is Row { name: Text, finish: Finish }

// Loads the finishes that these choices ask to borrow. There may be 1,000 lenders, which is too
// many to load their parts. But a proposal only keeps the finishes that its parts use.
pub fn load_finishes(edit tx: Tx, project_id: Int, choices: [Choice]) -> List<SavedFinish> {
  var wanted = Map<Int, Set<Text>>()
  for choice in choices {
    if choice.action is :use_from(id) { wanted.get_or_insert(id, Set()).add(choice.name) }
  }

  var saved = List<SavedFinish>()
  for proposal_id, names in wanted {
    proposals.check_is_in_project(edit tx, project_id, proposal_id)
    for found in tx.all<FinishRow>(
      "select name, color, texture from {access.finishes()} where proposal_id = {proposal_id}"
    ) {
      name = finishes.canonical_name(found.name)
      if names.has(name) {
        saved.push(SavedFinish { proposal_id, name, finish: found.finish })
      }
    }
  }

  saved
}

// An older build could save a lender with different finishes under one name. Its finishes are
// enough to refuse that, but the reply lists where it uses them, so this loads the parts of that
// one lender. Any other refusal is returned as it is.
pub fn with_clash_listed(edit tx: Tx, take refusal: Refusal) -> Refusal {
  Refusal { reason: :saved_clash, names: [name], proposal_id: some(id), .. } =
    refusal else return refusal
  palettes.refusal_of_lender(id, proposals.load_car(edit tx, id), name)
}
