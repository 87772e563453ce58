// A slow, exact cellar that pours litres, to compare the command's tables with. It's written from
// README.md, and shares no code with the program.
import big { Integer }
import ./sample_sheets { header }

// In lowest terms, with a positive denominator.
pub data Ratio { top: Integer, bottom: Integer }

fn reduced(top: Integer, bottom: Integer) -> Ratio {
  common = top.magnitude.gcd(bottom.magnitude).to_integer()
  Ratio { top: floor_div(top, common), bottom: floor_div(bottom, common) }
}

fn floor_div(a: Integer, b: Integer) -> Integer {
  a.div_rem_floor(b)?.quotient else panic("the model never divides by zero")
}

pub fn ratio(top: Int, bottom: Int = 1) -> Ratio {
  reduced(Integer.from_int(top), Integer.from_int(bottom))
}

pub fn Ratio.plus(self, other: Ratio) -> Ratio {
  reduced(@top.mul(other.bottom).add(other.top.mul(@bottom)), @bottom.mul(other.bottom))
}

fn Ratio.minus(self, other: Ratio) -> Ratio { @plus(Ratio { ..other, top: other.top.neg() }) }

fn Ratio.times(self, other: Ratio) -> Ratio {
  reduced(@top.mul(other.top), @bottom.mul(other.bottom))
}

pub fn Ratio.over(self, other: Ratio) -> Ratio {
  reduced(@top.mul(other.bottom), @bottom.mul(other.top))
}

pub fn Ratio.exact(self) -> Text {
  if @bottom == Integer.from_int(1) { "{@top}" } else { "{@top}/{@bottom}" }
}

// This number times `scale`, rounded down.
pub fn Ratio.in_units(self, scale: Int) -> Int {
  floor_div(@top.mul_int(scale), @bottom).to_int() else panic("the model's figures are small")
}

pub fn two_places(hundredths: Int) -> Text { "{hundredths / 100}.{(hundredths % 100).zero_pad(2)}" }

// A generated tier, with its litres and percentages in hundredths. The limits let the tiers supply
// any draw of up to 40 litres, and other tests cover shortages.
pub data Barrels {
  volume: Volume,
  evaporation: Evaporation,
  first: Vintage,
  share: Share,
  second: Vintage,
}

pub type Volume = Int where 20_000 <= it <= 60_000
pub type Evaporation = Int where 0 <= it <= 600
pub type Vintage = Int where 2012 <= it <= 2026
pub type Share = Int where 0 <= it <= 10_000
pub type Stack = List<Barrels> where 1 <= it.size <= 4

pub fn sheet_for(stack: Stack) -> Text {
  var text: Text = header
  for at, tier in stack {
    mix = "{tier.first}:{two_places(tier.share)} {tier.second}:{two_places(10_000 - tier.share)}"
    text.add("T{at},{two_places(tier.volume)},{two_places(tier.evaporation)},,{mix}\n")
  }

  text
}

// The litres of each vintage in a tier, and those that left and entered it in the last round.
pub data Cask {
  volume: Ratio,
  litres: Map<Int, Ratio> = Map(),
  lost: Ratio = ratio(0),
  given: Ratio = ratio(0),
  received: Ratio = ratio(0),
}

fn total(wine: Map<Int, Ratio>) -> Ratio {
  var sum = ratio(0)
  for _, litres in wine { sum = sum.plus(litres) }
  sum
}

fn Cask.pour_in(edit self, vintage: Int, litres: Ratio) {
  if litres == ratio(0) { return }
  @litres[vintage] = (@litres.get(vintage) else ratio(0)).plus(litres)
}

fn Cask.siphon(edit self, amount: Ratio) -> Map<Int, Ratio> {
  share = amount.over(total(@litres))
  expect share.in_units(1) == 0
  taken = Map.of_pairs(@litres.map((vintage, litres) => (vintage, litres.times(share))))
  for vintage, litres in taken { @litres[vintage] = @litres[vintage].minus(litres) }
  taken
}

pub fn Cask.share(self, vintage: Int) -> Ratio {
  (@litres.get(vintage) else ratio(0)).over(total(@litres))
}

pub fn Cask.age_in(self, year: Int) -> Ratio {
  var sum = ratio(0)
  for vintage, litres in @litres { sum = sum.plus(litres.times(ratio(year - vintage))) }
  sum.over(total(@litres))
}

pub fn filled(stack: Stack) -> List<Cask> {
  stack.map(tier => {
    var cask = Cask { volume: ratio(tier.volume, 100) }
    cask.pour_in(tier.first, cask.volume.times(ratio(tier.share, 10_000)))
    cask.pour_in(tier.second, cask.volume.minus(total(cask.litres)))
    cask
  })
}

// The cellar hand bottles the draw, and then just fills each cask to the brim.
pub fn after_a_year(take casks: List<Cask>, stack: Stack, draw: Ratio, year: Int) -> List<Cask> {
  for at, tier in stack {
    lost = casks[at].volume.times(ratio(tier.evaporation, 10_000))
    casks[at].lost = total(casks[at].siphon(lost))
  }

  casks[stack.size - 1].given = total(casks[stack.size - 1].siphon(draw))
  for at in reverse 0..stack.size {
    room = casks[at].volume.minus(total(casks[at].litres))
    casks[at].received = room
    if at == 0 {
      casks[at].pour_in(year, room)
    } else {
      casks[at - 1].given = room
      for vintage, litres in casks[at - 1].siphon(room) { casks[at].pour_in(vintage, litres) }
    }
  }

  casks
}
