// A signed report as a page to print. It has all that's needed to check the figures by hand.
import error
import markup
import time
import ./amendment { Base, Equipment, Item, ItemList }
import ./direction { isolated }
import ./reduction { Figures, Fluid, Load, Reaction, Totals, missing_from_scales }
import ./units { Inches, Pounds }
import ./report { Report, Scale, Sheet, Signature }

const style: Html = embed "printout_style.html"

table title_of(scale: Scale) -> Str {
  :nose       => "Nose"
  :left_main  => "Left main"
  :right_main => "Right main"
}

fn load_at(figures: Figures, scale: Scale) -> Load {
  match scale {
    :nose => figures.nose
    :left_main => figures.left_main
    :right_main => figures.right_main
  }
}

fn treatment_of(fluid: Fluid) -> Str {
  match (fluid.state, fluid.counts_in_empty_weight) {
    (:drained, true) => "drained, added back"
    (:drained, false) => "drained, doesn't count"
    (:aboard, true) => "aboard, counts"
    (:aboard, false) => "aboard, taken out"
  }
}

fn number<D: Decimal>(value: D) -> Html { "<td class='number'>{value.text().with_commas()}</td>" }

fn heading(first: Str, numbers: [Str]) -> Html {
  var cells = List<Html>()
  for title in numbers { cells.push("<th class='number'>{title}</th>") }
  "<thead><tr><th>{first}</th>{cells}</tr></thead>"
}

fn reaction_at(report: Report, scale: Scale) -> Reaction {
  report.reaction(scale) else panic("a signed report has all three reactions")
}

fn readings_table(report: Report) -> Html {
  var rows = List<Html>()
  for scale in Scale.all {
    for reading in reaction_at(report, scale).readings {
      rows.push(
        "<tr><td>{title_of(scale)}</td>{number(reading.gross_lb)}{number(reading.tare_lb)}{number(reading.net())}</tr>"
      )
    }
  }

  "<table>{heading("Scale", ["Gross (lb)", "Tare (lb)", "Net (lb)"])}{rows}</table>"
}

fn attitude_table(report: Report, figures: Figures) -> Html {
  var rows = List<Html>()
  for scale in Scale.all {
    (measured, corrected) = (reaction_at(report, scale), load_at(figures, scale).arm_in)
    rows.push(
      "<tr><td>{title_of(scale)}</td>{number(measured.arm_in)}{number(measured.cg_height_in)}{number(corrected)}</tr>"
    )
  }

  "<table>{heading("Reaction", ["Arm (in)", "CG height (in)", "Corrected arm (in)"])}{rows}</table>"
}

// A row of the weight and balance table.
data BalanceRow { title: Html, load: Load }

fn BalanceRow.html(self, class: Str = "") -> Html {
  "<tr class='{class}'><td>{@title}</td>{number(@load.weight_lb)}{number(@load.arm_in)}{number(@load.moment_lb_in)}</tr>"
}

// The row of a fluid or an item. Its weight is negative if it comes off the aircraft.
fn entry_row(name: Str, note: Html, weight_lb: Pounds, arm_in: Inches) -> BalanceRow {
  BalanceRow {
    title: "{isolated(name)} ({note})",
    load: Load { weight_lb, arm_in, moment_lb_in: reduction.moment(weight_lb, arm_in) },
  }
}

fn scale_row(figures: Figures, scale: Scale) -> BalanceRow {
  BalanceRow { title: "{title_of(scale)} (average net)", load: load_at(figures, scale) }
}

fn fluid_row(name: Str, fluid: Fluid) -> BalanceRow {
  claim result.load.weight_lb.units == missing_from_scales(fluid)
  claim result.load.moment_lb_in.units == missing_from_scales(fluid) * fluid.arm_in.units

  note: Html = "{fluid.weight_lb.text().with_commas()} lb {treatment_of(fluid)}"
  entry_row(name, note, fluid.adjustment(), fluid.arm_in)
}

// The rows above a weighing's total. The fluids' rows are worked out afresh, and the total is a
// saved one.
fn weighing_rows(report: Report, figures: Figures) -> List<BalanceRow> {
  // Someone who checks the page by hand gets its total.
  claim if report.comes_to(figures) {
    result.sum(row => row.load.weight_lb.units) == figures.empty_weight_lb.units
      and result.sum(row => row.load.moment_lb_in.units) == figures.moment_lb_in.units
  }

  claim if report.comes_to(figures) {
    every row in result {
      row.load.moment_lb_in.units == row.load.weight_lb.units * row.load.arm_in.units
    }
  }

  claim result.size == 3 + report.fluids.size

  scales = Scale.all.map(scale => scale_row(figures, scale))
  named = report.fluids_by_name()
  fluids = named.map(((name, fluid)) => fluid_row(name, fluid))

  spec sorted = named.map(pair => pair.1)
  proof permutation_sum(sorted, report.fluids.values(), fluid => missing_from_scales(fluid))
  proof permutation_sum(
    sorted,
    report.fluids.values(),
    fluid => missing_from_scales(fluid) * fluid.arm_in.units,
  )
  prove fluids.sum(row => row.load.weight_lb.units)
    == sorted.sum(fluid => missing_from_scales(fluid))
  prove fluids.sum(row => row.load.moment_lb_in.units)
    == sorted.sum(fluid => missing_from_scales(fluid) * fluid.arm_in.units)
  prove scales.map(row => row.load) == [figures.nose, figures.left_main, figures.right_main]
  prove scales.sum(row => row.load.weight_lb.units)
    == figures.nose.weight_lb.units
      + figures.left_main.weight_lb.units
      + figures.right_main.weight_lb.units
  prove scales.sum(row => row.load.moment_lb_in.units)
    == figures.nose.moment_lb_in.units
      + figures.left_main.moment_lb_in.units
      + figures.right_main.moment_lb_in.units
  scales + fluids
}

fn load_of(totals: Totals) -> Load {
  Load {
    weight_lb: totals.empty_weight_lb,
    arm_in: totals.arm_in,
    moment_lb_in: totals.moment_lb_in,
  }
}

fn item_row(list: ItemList, name: Str, item: Item) -> BalanceRow {
  claim result.load.weight_lb.units == added_by(item, list)
  claim result.load.moment_lb_in.units == added_by(item, list) * item.arm_in.units

  weight_lb = match list {
    :installed => Pounds(item.weight_lb)
    :removed => -Pounds(item.weight_lb)
  }

  entry_row(name, "{list.name}", weight_lb, item.arm_in)
}

// What an item in that list adds to the aircraft, in tenths of a pound.
spec fn added_by(item: Item, list: ItemList) -> Int {
  if list == :installed { item.weight_lb.units } else { -item.weight_lb.units }
}

fn item_rows(equipment: Equipment, list: ItemList) -> List<BalanceRow> {
  spec items = equipment.items(list).values()
  claim result.size == items.size
  claim result.sum(row => row.load.weight_lb.units) == items.sum(item => added_by(item, list))
  claim result.sum(row => row.load.moment_lb_in.units)
    == items.sum(item => added_by(item, list) * item.arm_in.units)

  named = equipment.by_name(list)
  rows = named.map(((name, item)) => item_row(list, name, item))

  spec sorted = named.map(pair => pair.1)
  prove rows.sum(row => row.load.weight_lb.units) == sorted.sum(item => added_by(item, list))
  prove rows.sum(row => row.load.moment_lb_in.units)
    == sorted.sum(item => added_by(item, list) * item.arm_in.units)
  rows
}

// The rows above an amendment's total.
fn amendment_rows(base: Base, equipment: Equipment) -> List<BalanceRow> {
  // Someone who checks the page by hand gets its total.
  claim every totals: Totals {
    if base.leads_to(totals, equipment.installed.values(), equipment.removed.values()) {
      result.sum(row => row.load.weight_lb.units) == totals.empty_weight_lb.units
        and result.sum(row => row.load.moment_lb_in.units) == totals.moment_lb_in.units
    }
  }

  claim result.size == 1 + equipment.installed.size + equipment.removed.size

  spec installed = equipment.installed.values()
  spec removed = equipment.removed.values()
  prove installed.sum(item => added_by(item, :installed) * item.arm_in.units)
    == installed.sum(item => item.weight_lb.units * item.arm_in.units)
  prove removed.sum(item => added_by(item, :removed) * item.arm_in.units)
    == -removed.sum(item => item.weight_lb.units * item.arm_in.units)

  first: List<BalanceRow> = [
    BalanceRow { title: "Base (report {base.id})", load: load_of(base.totals) },
  ]
  first + item_rows(equipment, :removed) + item_rows(equipment, :installed)
}

fn balance_table(above_total: [BalanceRow], totals: Totals) -> Html {
  var rows = above_total.map(row => row.html())
  rows.push(BalanceRow { title: "Empty aircraft", load: load_of(totals) }.html(class: "total"))
  "<table>{heading("Item", ["Weight (lb)", "Arm (in)", "Moment (lb·in)"])}{rows}</table>"
}

// The top of either kind of page. A <title> can't have markup, so keep the aircraft's name at its
// end, where there's nothing for it to reorder.
fn summary(title: Str, sheet: Sheet, signature: Signature, totals: Totals) -> Html {
  """
    <!doctype html>
    <html lang="en">
    <meta charset="utf-8">
    <title>{title}: {sheet.aircraft}</title>
    {style}
    <h1>{title}: {isolated(sheet.aircraft)}</h1>
    <dl class="result">
      <dt>Empty weight</dt><dd>{totals.empty_weight_lb.text().with_commas()} lb</dd>
      <dt>Centre of gravity arm</dt><dd>{totals.arm_in.text().with_commas()} in</dd>
    </dl>
    <dl>
      <dt>Mechanic</dt><dd>{isolated(sheet.mechanic)}, opened {time.date(sheet.opened_at)} (UTC)</dd>
      <dt>Signed by inspector</dt><dd>{isolated(signature.inspector)}, {time.date(signature.signed_at)} (UTC)</dd>
    </dl>
    """
}

// Fails with 409 unless it's signed, so that no printout can be taken for a signed one.
pub fn render(id: Int, report: Report) -> Html {
  sheet = report.sheet else panic("a report that's shown exists")
  signature = sheet.signature?.value
    else fail error.conflict("only a signed report can be printed", code: "not_signed")
  match sheet.outcome() else panic("a signed report has figures") {
    :weighed(figures) => weighing_page(id, report, sheet, signature, figures)
    :computed(totals) => amendment_page(id, sheet, signature, totals)
  }
}

fn weighing_page(
  id: Int,
  report: Report,
  sheet: Sheet,
  signature: Signature,
  figures: Figures,
) -> Html {
  tolerance = sheet.tolerance_lb else panic("a weighing has a tolerance")
  pitch = sheet.pitch_deg else panic("a signed weighing has a pitch")
  totals = figures.totals()
  """
    {summary("Weighing report {id}", sheet, signature, totals)}
    <h2>Readings</h2>
    {readings_table(report)}
    <p class="note">The net readings at each scale agree within the tolerance of {tolerance} lb.</p>
    <h2>Attitude</h2>
    {attitude_table(report, figures)}
    <p class="note">Pitch {pitch}°, where nose up is positive. Corrected arm = arm − CG height × tan(pitch).</p>
    <h2>Weight and balance</h2>
    {balance_table(weighing_rows(report, figures), totals)}
    <p class="note">Arms are aft of the datum. Averages and arms are rounded half to even.</p>
    </html>
    """
}

fn amendment_page(id: Int, sheet: Sheet, signature: Signature, totals: Totals) -> Html {
  base = sheet.base?.value else panic("an amendment has a base")
  """
    {summary("Computed amendment {id}", sheet, signature, totals)}
    <p>This is a computed amendment of report {base.id}, signed {time.date(base.signed_at)} (UTC). The aircraft wasn't weighed again.</p>
    <h2>Weight and balance</h2>
    {balance_table(amendment_rows(base, sheet.equipment.value), totals)}
    <p class="note">Arms are aft of the datum. The base's moment is its exact one, and not its weight × its rounded arm.
    The new arm is the total moment ÷ the total weight, rounded half to even.</p>
    </html>
    """
}
