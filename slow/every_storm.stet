// Checks rule 7 against every storm that the town can send: each strength, start and length, in
// each spell of the four weeks after which the spells and the holidays fall on the same days again.
// The storms before and after it are whatever its seed brings.
//
//     stet build slow/every_storm.stet -o tmp/every_storm && tmp/every_storm
import /src/calendar { day }
import /src/town { Seed, Storm }
import /src/trainee

const spell_length = 4 * day

// The first spell always has a storm, so the eighth is there for the other two strengths.
const spells = 8

// A spell has about 1,100 different storms, and each turns up dozens of times in this many seeds.
const seeds_searched = 50_000

// The seeds that bring a storm that no lower seed does.
fn seeds_for_every_storm() -> List<Seed> {
  var seen = Set<Storm>(), seeds = List<Seed>()
  for number in 0..seeds_searched {
    known = seen.size
    for spell in 0..spells { seen.add(town.next_storm(u32(number), spell * spell_length)) }
    if seen.size > known { seeds.push(u32(number)) }
  }

  Console.print("{seen.size} storms, on {seeds.size} seeds")
  seeds
}

fn comes_through_coached(seed: Seed) -> Bool {
  practice = trainee.coached(seed, spells * spell_length + 2 * day - calendar.opening_time)
  practice.reports.all(shift => shift.verdict().meets_permit)
}

// The first storm always does harm, and so does the evening after a holiday.
fn suffers_alone(seed: Seed) -> Bool {
  practice = trainee.left_alone(seed, 23 * day)
  practice.reports[..4 * 3].any(shift => shift.verdict() is :cloudy)
    and [8, 22].all(homecoming => practice.reports[homecoming * 3 + 1].verdict() is :dirty)
}

fn main() -> u8 {
  var faults = 0
  for seed in seeds_for_every_storm() {
    if not comes_through_coached(seed) {
      Console.print("seed {seed}: the coach breaks the permit")
      faults += 1
    }

    if not suffers_alone(seed) {
      Console.print("seed {seed}: the plant does without an operator")
      faults += 1
    }
  }

  Console.print("{faults} faults")
  if faults == 0 { 0 } else { 1 }
}
