// The way from draft to signed, which is the same for both kinds of report.
part of report

pub spec fn Report.signature_matches_status(self) -> Bool {
  sheet = @sheet else return true
  (sheet.signature is not none) == (sheet.status == :signed)
}

fn wrong_status(status: Status) -> error.Error {
  match status {
    :draft => error.conflict("it's a draft", code: "not_finished")
    :finished => error.conflict("it's finished, so reopen it first", code: "finished")
    :signed => error.conflict("it's signed, and can never change", code: "signed")
  }
}

fn check_status(status: Status, needed: Status) {
  if status != needed { fail wrong_status(status) }
}

pub fn Report.discard(edit self) {
  claim succeeds == (old self).has_status(:draft)
  claim if succeeds { self == Report {} }

  @begin_edit()
  self = Report {}
}

// The mechanic's word that everything has been entered.
pub fn Report.finish(edit self) {
  claim if succeeds {
    @sheet is some(after) and after.outcome() == some((old self).work_out())
  }

  claim succeeds == ((old self).has_status(:draft) and (old self).obstacle() is none)
  claim if succeeds { @has_status(:finished) and @figures_match_entries() }
  claim @sheet?.details() == (old @sheet)?.details()
    and @sheet?.equipment == (old @sheet)?.equipment
    and @reactions == old @reactions
    and @fluids == old @fluids

  @begin_edit()
  kind = @sheet?.kind() else fail error.not_found()
  outcome = @work_out() catch obstacle {
    fail error.new(422, "{explanation(obstacle, kind)}", code: "{obstacle}")
  }

  edit sheet = @sheet else fail error.not_found()
  sheet.status = :finished
  sheet.figures = if outcome is :weighed(figures) { json.AsText(figures) } else { none }
  sheet.totals = if outcome is :computed(totals) { json.AsText(totals) } else { none }
}

pub fn Report.reopen(edit self) {
  claim succeeds == (old self).has_status(:finished)
  claim if succeeds { @has_status(:draft) }

  // It alters no entry, and only drops the saved figures.
  claim if succeeds and (old @sheet) is some(before) {
    @sheet == some(Sheet { ..before, status: :draft, figures: none, totals: none })
  }

  claim @reactions == old @reactions and @fluids == old @fluids
  claim if fails { identical(self, old self) }

  edit sheet = @sheet else fail error.not_found()
  check_status(sheet.status, needed: :finished)
  sheet.status = :draft
  sheet.figures = none
  sheet.totals = none
}

// `revision` is the one that the inspector looked at.
pub fn Report.sign(edit self, revision: Int, signature: Signature) {
  claim succeeds
    == ((old @sheet) is some(before) and before.status == :finished and before.revision == revision)
  claim if succeeds {
    @has_status(:signed) and @sheet?.signature?.value == some(signature)
  }

  edit sheet = @sheet else fail error.not_found()
  check_status(sheet.status, needed: :finished)
  if sheet.revision != revision {
    fail error.conflict(
      "that isn't the report's current revision, so look at it again",
      code: "stale_revision",
    )
  }

  sheet.status = :signed
  sheet.signature = json.AsText(signature)
}
