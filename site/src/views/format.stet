// How dates and quantities are written.
import time { Date }
import ../rules/capacity { Flow }
import ../rules/wear { Loss, Verdict }

const months = ["Jan", "Feb", "Mar", "Apr", "May", "Jun", "Jul", "Aug", "Sep", "Oct", "Nov", "Dec"]

pub fn month(date: Date) -> Text { "{months[date.month - 1]} {date.year}" }

// The month is spelled, since a printout may go to a crew who would read 5/1 another way.
pub fn day(date: Date) -> Text { "{date.day} {month(date)}" }

// A ratio of 1.25 is written as +25.0%.
pub fn rise(ratio: F64) -> Text { "+{((ratio - 1.0) * 100.0).to_fixed(1)}%" }

pub fn due(date: Date?, verdict: Verdict) -> Text {
  if verdict == :spent { return "Already" }
  month(date else return "Not in sight")
}

pub fn loss(percent: Loss?) -> Text { "{percent else return "—"}%" }

pub fn dated_loss(percent: Loss?, taken: Date?) -> Text {
  "{loss(percent)} ({day(taken else return loss(percent))})"
}

pub fn velocity(flow: Flow?, pass: Int) -> Text {
  speed = (flow else return "No flow").passes[pass - 1]
  "{speed.velocity.to_fixed(2)} m/s ({rise(speed.speedup)})"
}

pub fn accepted_by(name: Str) -> Text { "Accepted on a sample by {name}" }

pub fn in_doubt(count: Int) -> Text {
  "{count.with_noun("open tube isn’t", "open tubes aren’t")} known to be sound."
}
