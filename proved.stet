// Laws about several calls. This file is only here for its proofs, and can't be imported.
import ./mentions { Draft }

// However much is typed after a query is dismissed, that query doesn't open again.
pub fn dismiss_then_type(edit draft: Draft<Int>, keys: [Text]) {
  claim if (old draft).query() is some(dismissed) and draft.query() is some(open) {
    open.start != dismissed.start
  }

  dismissed = draft.query() else return
  draft.dismiss()
  for key in keys {
    invariant draft.is_typing_after_dismissed(dismissed.start)

    draft.insert(key)
  }
}
