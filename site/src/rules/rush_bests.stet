// The best lunch rush on each date, which is written as in a link.
import json { Json }

pub data Score { humps: Int, soup: Int }
pub Score is Json

pub type RushBests { scores: Map<Text, Score> = Map() }
pub RushBests is Json

pub fn RushBests.new() -> RushBests { RushBests {} }

pub fn RushBests.on(self, date: Str) -> Score? { @scores.get(date) }

pub fn RushBests.record(edit self, date: Str, score: Score) {
  // The most humps win, and then the most soup.
  spec before = old @on(date)
  claim @on(date)
    == if before is some(best)
        and (best.humps > score.humps or (best.humps == score.humps and best.soup > score.soup)) {
          best
        } else {
          score
        }

  claim every other: Text { other == date or @on(other) == old @on(other) }

  if @on(date) is some(best) and (best.humps, best.soup) >= (score.humps, score.soup) { return }
  @scores[date] = score
}
