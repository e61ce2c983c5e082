// Weighs every choice of classes that protects the required chunks, for a sample that has few.
//
// Each class is a range of ranks, and its overhead and risk don't depend on the others. So choices
// are built up a strength at a time, from the strongest down. Of those that cover the same ranks,
// one is dropped if another takes no more space and leaves no more at risk.
import ./forecast { Forecast }
import ./layout { Policy }
import ./ranking

const max_chunks = 20

// `strengths` is by rank.
data Choice { overhead: Size, risk: F64, strengths: [u8; max_chunks] }

// Returns the least space that any choice takes, or none if there are too many chunks to tell.
pub fn least_overhead(forecast: Forecast) -> Size? {
  if forecast.ranked.positions.size > max_chunks { return none }
  search(forecast, 0)[0].overhead
}

// Returns the policy that leaves the least at risk, or none if there are too many chunks or no
// choice fits.
pub fn safest(forecast: Forecast, budget: Size) -> Policy? {
  least = try least_overhead(forecast)
  if least > budget { return none }

  choices = search(forecast, budget)
  strengths = choices[choices.size - 1].strengths
  counts = List.filled_by(strengths[0], from => Size(strengths.count(given => given > from)))
  forecast.ranked.policy_of(counts)
}

fn search(forecast: Forecast, budget: Size) -> List<Choice> {
  require 0 < forecast.ranked.required <= forecast.ranked.positions.size <= max_chunks

  ranked = forecast.ranked

  // Item n has the choices that protect just the n heaviest chunks.
  var covering = List.filled(ranked.positions.size + 1, List<Choice>())
  covering[0].push(Choice { overhead: 0, risk: 0.0, strengths: [0; max_chunks] })
  for strength in reverse 1..ranked.drives {
    // Going backward, no choice gets two classes of this strength.
    for end in reverse 1..covering.size {
      var found = copy covering[end]
      for first in 0..end {
        found.append(extended(covering[first], forecast, first, end, u8(strength)))
      }

      covering[end] = worth_keeping(found, budget)
    }
  }

  var complete = List<Choice>()
  for first in ranked.required..covering.size {
    complete.append(extended(covering[first], forecast, first, ranked.positions.size, 0))
  }

  worth_keeping(complete, budget)
}

// Gives each choice a class of the ranks from `first` up to `end`.
fn extended(
  choices: [Choice],
  forecast: Forecast,
  first: Size,
  end: Size,
  strength: u8,
) -> List<Choice> {
  overhead = forecast.class_overhead(first, end, strength)
  risk = forecast.stake_between(first, end) * ranking.exposure(strength)
  choices.map(choice => {
    var strengths = choice.strengths
    for rank in first..end { strengths[rank] = strength }
    Choice { overhead: choice.overhead + overhead, risk: choice.risk + risk, strengths }
  })
}

// Returns the cheapest, even if it's over the budget, and then each that fits and is safer still.
fn worth_keeping(take choices: List<Choice>, budget: Size) -> List<Choice> {
  choices.sort_by(choice => (choice.overhead, choice.risk))
  var kept: List<Choice> = [choices[0]]
  for choice in choices {
    if choice.overhead <= budget and choice.risk < kept[kept.size - 1].risk { kept.push(choice) }
  }

  kept
}
