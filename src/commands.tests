test parse {
  " \t"               => none
  "BID 2 $1,250 c"    => :bid(2, 1250, :c)
  "bid 1 0"           => :bid(1, 0, none)
  "bid 1 0,050"       => :bid(1, 50, none)
  "  sell   12 "      => :sell(12, none)
  "sell 12 S10"       => :sell(12, :shelf(10))
  "ring"              => :callbacks
  "RING 4"            => :ring(4)
  "try 3 b"           => :try_on_caller(3, :top(:b))
  "try alt s1 d"      => :try_on_hull(:alternator, :shelf(1), :d)
  "try alt a s10"     => :try_on_assembly(:alternator, :top(:a), 10)
  "pull engine A2"    => :pull(:engine, :level(:a, 2))
  "BOLT H S1"         => :bolt(:headlamp, none, 1)
  "bolt s a2 s10"     => :bolt(:starter, :level(:a, 2), 10)
  "move a b"          => :move(:a, :b)
  "crush d"           => :crush(:top(:d))
  "manual Okuda Jade" => :manual("okuda jade")
  "town"              => :town(none)
  "notes door"        => :notes("door")
  "n"                 => :next
}

test "a bad number, place or part is a mistake" {
  line = each(
    "bid 1 -5",
    "bid 1 $",
    "bid 1 99999999999999999999",
    "bid 1 5 e",
    "sell",
    "sell x",
    "ring frost",
    "ring 4 5",
    "ring 99999999999999999999",
    "crush s0",
    "crush s11",
    "crush a-1",
    "crush é",
    "pull wheel a",
    "bolt starter",
    "bolt starter a",
    "bolt starter s1 a",
    "bolt starter s11",
    "bolt starter e s1",
    "bolt wheel s1",
    "move a s1",
    "try door a b1",
    "try mirror a s11",
    "next 3",
    "manual",
  )
  expect parse(line) fails :misused(_)
}

// Returns every way to put up to two commas before, between and after these digits.
fn with_any_commas(digits: Str) -> List<Text> {
  gaps: List<Text> = ["", ",", ",,"]
  var words = copy gaps
  for digit in digits.chars {
    words = words.flat_map(word => gaps.map(gap => "{word}{digit}{gap}"))
  }

  words
}

test "a sum is read only if it has no commas, or has them just where the game would print them" {
  (sign, digits) = (each("", "$"), "12345678".first_bytes(each(1..=8)))
  amount = Size(digits.to_int() else panic("they're digits"))
  for word in with_any_commas(digits) {
    command = parse("bid 1 {sign}{word}") catch :misused(:bid) { none }
    is_well_written = word == digits or word == amount.with_commas()
    expect (word, command) == (word, if is_well_written { :bid(1, amount, none) } else { none })
  }
}

expect parse("dance") fails :unknown_verb

test "each verb's example is a command" { expect parse(each(Verb.all).example) is not none }

test "a part can be named by its first letter" {
  kind = each(Kind.all)
  expect parse_kind(kind.name.first_bytes(1)) == kind
}

test "a place reads back as it's printed" (place: Place) {
  if place is :level(_, level) and not 1 <= level <= yard.stack_height { return }
  expect parse("crush {place}") == :crush(place)
}
