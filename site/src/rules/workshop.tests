// Takes a tram through random changes of length, sheets and corrections, beside a plain model of
// what the workshop did to it. The model gives each bogie that's added a number of its own.
import json
import ./layout { BogieCount }
import ./sheets { sign_sheet, sound_sheet, vouched_for }
import ./tram { Tram }

type Length = Int where 1 <= it <= 3
type Axle = Int where 0 <= it < 6

// A signature opens a new sheet if there's none. Only `replace_and_sign` gives serial numbers.
type Step =
  | change_length(Length)
  | start
  | reopen
  | discard
  | sign
  | condemn_and_sign(Axle)
  | replace_and_sign

type Open = nothing | new_sheet | correction

data Workshop {
  bogies: List<Int> = [0, 1],
  next_bogie: Int = 2,
  open: Open = :nothing,

  // The bogies that each signed sheet measured.
  measured: List<List<Int>> = [],
  was_last_a_pass: Bool = false,

  // The axles that are waiting to be replaced, on the tram or off it. A correction starts from
  // those that were waiting before its sheet was first signed.
  waiting: List<Int> = [],
  waiting_before: List<Int> = [],
}

fn Workshop.take_step(edit self, step: Step, edit tram: Tram) {
  match step {
    :change_length(length) => {
      tram.change_length(length)
      @bogies.truncate(length)
      while @bogies.size < length {
        @bogies.push(@next_bogie)
        @next_bogie += 1
      }
    }
    :start => {
      tram.open_sheet()
      if @open == :nothing { @open = :new_sheet }
    }
    :reopen => {
      tram.reopen()
      if @open == :nothing and not @measured.is_empty() { @open = :correction }
    }
    :discard => {
      tram.discard_sheet()
      @open = :nothing
    }
    :sign => @sign(edit tram, [])
    :replace_and_sign => @sign(edit tram, [], gives_serials: true)
    :condemn_and_sign(axle) => @sign(edit tram, if axle < @bogies.size * 2 { [axle] } else { [] })
  }
}

// Every wheel is sound and vouched for.
fn Workshop.sign(edit self, edit tram: Tram, condemned: List<Int>, gives_serials: Bool = false) {
  var written = vouched_for(sound_sheet(List.filled(@bogies.size * 4, 620), condemned: condemned))
  axles = List.filled_by(@bogies.size * 2, axle => axle)
  if gives_serials { written.serials = Map.of(axles, axle => (axle, "AX")) }

  // A correction says that its bogies were measured on the day of the sheet that it corrects.
  if @open == :correction and not @is_covered() {
    expect sign_sheet(edit tram, written, limits: none) fails :added_bogie
    return
  }

  sign_sheet(edit tram, written, limits: none)
  if @open != :correction { @waiting_before = @waiting }
  owed = axles.filter(axle => @waiting_before.has(axle))
  ordered = axles.filter(axle => condemned.has(axle) or (owed.has(axle) and not gives_serials))
  expect tram.latest_sheet()?.plan().replaced_axles() == ordered
  expect tram.latest_sheet()?.serials.keys().sorted() == if gives_serials { owed } else { [] }

  @waiting = ordered + @waiting.filter(axle => not axles.has(axle))
  @measured.push(@bogies)
  @was_last_a_pass = ordered.is_empty()
  @open = :nothing
}

fn Workshop.is_covered(self) -> Bool {
  @measured.last() is some(latest) and @bogies.all(bogie => latest.has(bogie))
}

test "a tram's record is true to what the workshop did" (steps: [Step; 40]) {
  set_time_limit(120s)
  var tram = Tram("1", 2), workshop = Workshop {}
  for step in steps {
    workshop.take_step(step, edit tram)
    tram = json.decode<Tram>(json.encode(tram))
    expect (tram.status() == :passed)
      == (workshop.open == :nothing and workshop.was_last_a_pass and workshop.is_covered())
    for index, measured in workshop.measured {
      places = List.filled_by(workshop.bogies.size, place => place)
      expect tram.bogies_added_since(index)
        == places.filter(place => not measured.has(workshop.bogies[place]))
    }
  }
}
