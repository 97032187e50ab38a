// A slow, plain model of what a caller pays and of the leads that they get, written from NOTES.md.
// It has to stay apart from the code that it checks, so it mustn't call that.
import ../calendar { year_of }
import ../game { Game }
import ../notebook { Verdict }
import ../parts { Kind }
import ../town { Call }
import ../wording { dollars, short_year }
import ../yard { Spot, Stack, Wreck }

// Returns what a caller pays for their part, from a hull or a slot that has these kinds.
pub fn offer_from(call: Call, kinds: [Kind]) -> Int {
  wanted = call.request.kind
  sold = kinds.filter(kind => kind == wanted or kind.assembly == wanted)
  sold.sum(kind => kind.price) * call.request.percent / 100
}

// Returns true if a wreck has the caller's part in this spot, and the notebook gives this verdict.
fn has_part(game: Game, call: Call, wreck: Wreck, spot: Spot, verdict: Verdict) -> Bool {
  wreck.spot(call.request.kind) == spot
    and game.notebook.verdict(call.request.kind, wreck.model, call.car.model) == verdict
}

// A place that has a caller's part, written as the page writes it, and what they'd pay for that.
pub data Source { place: Text, offer: Int, is_buried: Bool = false }

// Returns every place that has the caller's part, with the buried ones last, and otherwise the best
// offer first. In a tie, it's loose parts, shelved assemblies and then each stack from the top
// down.
pub fn sources(game: Game, call: Call, verdict: Verdict) -> List<Source> {
  wrecks = game.yard.wrecks
  var loose = List<Source>(), on_assemblies = List<Source>(), on_hulls = List<Source>()
  for slot in 1..=10 {
    if not wrecks.any(wreck => has_part(game, call, wreck, :shelved(slot), verdict)) { continue }
    kinds = wrecks.flat_map(wreck => wreck.parts_at(:shelved(slot)))
    source = Source { place: "S{slot}", offer: offer_from(call, kinds) }
    is_carried = kinds.any(kind => call.request.kind.assembly == kind)
    if is_carried { on_assemblies.push(source) } else { loose.push(source) }
  }

  for stack in Stack.all {
    ids = game.yard.hulls(stack)
    for at, id in reverse ids {
      if not has_part(game, call, wrecks[id], :on_hull, verdict) { continue }
      is_buried = at + 1 < ids.size
      place: Text = if is_buried { "({stack.letter}{at + 1})" } else { stack.letter }
      offer = offer_from(call, wrecks[id].parts_at(:on_hull))
      on_hulls.push(Source { place, offer, is_buried })
    }
  }

  (loose + on_assemblies + on_hulls).sorted_by(source => (source.is_buried, -source.offer))
}

// Returns the lines that should be under the Leads heading for this call. The leads are what's
// known to fit, or else a lot, or else any crushing and what's left to try.
pub fn expected_leads(game: Game, call: Call) -> List<Text> {
  (fitting, untried) = (sources(game, call, :fits), sources(game, call, :unknown))
  lots = List.filled_by(game.lots.size, at => at + 1).filter(number => {
    lot = game.lots[number - 1]
    lot.is_open and has_part(game, call, lot.wreck, :on_hull, :fits)
  })

  crushings = game.yard.crushings.filter(crushing => {
    crushing.parts.any(part => {
      part.kind == call.request.kind
        and has_part(game, call, game.yard.wrecks[part.wreck], :scrapped, :fits)
    })
  })

  if not fitting.is_empty() { return expected_fitting(call, fitting) }
  if not lots.is_empty() {
    return ["on lot {lots.first_items(3).map(number => "{number}").join(", ")}"]
  }

  var lines = List<Text>()
  if crushings.last() is some(crushing) {
    lines.push("crushed in {short_year(year_of(crushing.week))}")
  }

  if not untried.is_empty() { lines.push(expected_places("try", untried)) }
  if lines.is_empty() { [""] } else { lines }
}

// The row has the best part at hand, or else the best that's buried. If a buried one fetches more,
// a second line names the first that fetches most.
fn expected_fitting(call: Call, fitting: [Source]) -> List<Text> {
  (on_row, best) = (fitting[0], fitting.sorted_by(source => -source.offer)[0])
  first = if on_row.offer < offer_from(call, Kind.all) {
    "FITS {on_row.place} for {dollars(on_row.offer)}"
  } else {
    expected_places("FITS", fitting)
  }

  if best.offer > on_row.offer {
    [first, "or {best.place} for {dollars(best.offer)}"]
  } else {
    [first]
  }
}

// Up to three places are shown, or two if three would pass 19 columns. A plus says there are more.
fn expected_places(label: Str, found: [Source]) -> Text {
  names = found.map(source => source.place)
  three = "{label} {names.first_items(3).join(" ")}{if names.size > 3 { "+" } else { "" }}"
  if three.size <= 19 { three } else { "{label} {names[0]} {names[1]}+" }
}
