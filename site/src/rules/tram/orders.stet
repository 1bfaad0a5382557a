// The orders to replace an axle that the open sheet, or the next one, has to answer. An order
// stands until a later sheet has that axle, whether it's the sheet before's or an older one.
part of tram

// Whether a signed sheet ordered one of the tram's axles replaced, and every sheet since has lacked
// it. That's so even of a sheet that was corrected by one without the axle.
spec fn Tram.order_stands(self, index: Int, axle: Int) -> Bool {
  before = @sheet_before() else -1
  0 <= index <= before
    and 0 <= axle < @bogies * 2
    and @record()[index].survey.replaces(axle)
    and every later in index + 1..=before { axle >= @record()[later].bogies() * 2 }
}

// For each signed sheet with an order that stands, by its index, the axles that it's for. They come
// in order from the front, and so from the latest order to the oldest.
pub fn Tram.standing_orders(self) -> Map<Int, List<Int>> {
  claim never panics
  claim every index: Int {
    every axle: Int {
      (result.get(index) is some(axles) and axles.has(axle)) == @order_stands(index, axle)
    }
  }

  // Going back, each sheet settles the axles that it had and no later one did.
  before = @sheet_before() else -1
  var orders = Map<Int, List<Int>>(), settled = 0
  for index in reverse 0..=before {
    invariant 0 <= settled <= @bogies * 2
    invariant every later in index + 1..=before {
      min(@record()[later].bogies(), @bogies) * 2 <= settled
    }

    invariant settled == 0
      or any later in index + 1..=before { settled <= @record()[later].bogies() * 2 }
    invariant every order: Int {
      every axle: Int {
        (orders.get(order) is some(axles) and axles.has(axle))
          == (order > index and @order_stands(order, axle))
      }
    }

    visit = @sheet_at(index)
    had = min(visit.bogies(), @bogies) * 2
    if had <= settled { continue }
    axles_had = List.filled_by(had, axle => axle)
    axles = axles_had.filter(axle => axle >= settled and visit.survey.replaces(axle))
    if not axles.is_empty() { orders[index] = axles }
    settled = had
    if settled == @bogies * 2 { break }
  }

  orders
}

// The axles of all those orders together.
fn Tram.awaiting_replacement(self) -> List<Int> {
  claim every axle: Int {
    result.has(axle) == any index: Int { @order_stands(index, axle) }
  }

  orders = @standing_orders()
  var awaiting = List<Int>()
  for _, axles in orders {
    invariant every axle: Int {
      awaiting.has(axle) == any index: Int { @order_stands(index, axle) and not _rest.has(index) }
    }

    awaiting.extend(axles)
  }

  awaiting
}
