import random
import ./entries { entry_beats }
import ./helpers { Countdown }
import ./model

fn run(mine: Rhythm, max_offers: ListLimit? = none, looks: Int = Int.max_value()) -> Nearest {
  with Timer = Countdown { looks_left: looks } { find_nearest(mine, max_offers) }
}

fn beats_of_each(offers: [Offer]) -> List<List<Int>> { offers.map(offer => offer.rhythm.beats) }

fn expect_as_modeled(cycle: Int, mine: [Int]) {
  if model.has_a_canon(cycle, mine) { return }

  nearest = run(Rhythm(cycle, mine))
  :found(changes, offers, ending) = nearest else {
    expect nearest is :prime_cycle and model.nearest(cycle, mine) is none
    return
  }

  expect model.nearest(cycle, mine) == (changes, beats_of_each(offers)) and ending == :all_listed
  for offer in offers {
    expect model.is_canon(cycle, offer.rhythm.beats, entry_beats(offer.canon))
  }
}

test "the offers are the model's, for every impossible rhythm in a short cycle" {
  cycle = each(1..=10)
  for pattern in 1..(1 << cycle) { expect_as_modeled(cycle, model.beats_of(pattern)) }
}

test "the offers are the model's, for drawn rhythms in 12 to 16 beats" {
  cycle = each(12, 14, 15, 16)
  var rng = random.new(cycle)
  for _ in 0..20 {
    expect_as_modeled(cycle, model.beats_of(1 + rng.below((1 << cycle) - 1)))
  }
}

test "a limit leaves the first of the order, and says that there are more only if there are" {
  (_, all) = model.nearest(8, [0, 3, 6]) else panic("there are offers")
  most = each(1..=6)
  expect run(Rhythm(8, [0, 3, 6]), most) is :found(1, offers, ending)
    and beats_of_each(offers) == all.first_items(most)
    and ending == if most < all.size { :enough } else { :all_listed }
}

test "whenever time runs out, what's listed is among the nearest, in order and within the limit" {
  mine = Rhythm(9, [0, 1, 2, 3, 5])
  (fewest, all) = model.nearest(9, mine.beats) else panic("there are offers")
  var looks = 0, counts = List<Int>()
  loop {
    match run(mine, looks: looks) {
      :prime_cycle => panic("9 isn't prime")
      :none_in_time => counts.push(0)
      :found(_, _, :all_listed | :enough) => break
      :found(changes, offers, :out_of_time) => {
        listed = beats_of_each(offers)
        expect changes == fewest and listed == all.filter(beats => listed.has(beats))
        expect run(mine, 2, looks) is :found(_, limited, :out_of_time)
          and beats_of_each(limited) == listed.first_items(2)
        counts.push(listed.size)
      }
    }

    looks += 1
  }

  // Each offer is listed from the moment that it's found.
  counts.dedup()
  expect counts == [0, 1, 2, 3, 4]
}

test "it takes no time to say that a prime cycle has no offers" {
  expect run(Rhythm(each(3, 7, 1021), [0, 1]), looks: 0) is :prime_cycle
}
