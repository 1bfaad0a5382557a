// The orders to replace an axle that the open sheet, or the next one, has to answer. An order
// stands until a later sheet has that axle, whether it's the sheet before's or an older one.
part of tram

// For each signed sheet with an order that stands, by its index, the axles on the tram that it's
// for. They come in order from the front, and so from the latest order to the oldest.
pub fn Tram.standing_orders(self) -> Map<Int, List<Int>> {
  claim every index: Int {
    every axle: Int {
      (result.get(index) is some(axles) and axles.has(axle))
        == (0 <= axle < @bogies * 2 and @order_to_replace(axle) == index)
    }
  }

  var orders = Map<Int, List<Int>>()
  for axle in 0..@bogies * 2 {
    invariant every index: Int {
      every earlier: Int {
        (orders.get(index) is some(axles) and axles.has(earlier))
          == (0 <= earlier < axle and @order_to_replace(earlier) == index)
      }
    }

    if @order_to_replace(axle) is some(index) { orders.get_or_insert(index, []).push(axle) }
  }

  orders
}

// The axles of all those orders together.
fn Tram.awaiting_replacement(self) -> List<Int> {
  claim every axle: Int {
    result.has(axle) == (0 <= axle < @bogies * 2 and @order_to_replace(axle) is not none)
  }

  orders = @standing_orders()
  var awaiting = List<Int>()
  for _, axles in orders {
    invariant every axle: Int {
      awaiting.has(axle)
        == (0 <= axle < @bogies * 2
          and @order_to_replace(axle) is some(index)
          and not _rest.has(index))
    }

    awaiting.extend(axles)
  }

  awaiting
}

// Which signed sheet ordered an axle replaced, if that order stands.
fn Tram.order_to_replace(self, axle: Int) -> Int? {
  claim never panics
  claim if result is some(order) { order == @last_sheet_with(axle) }
  claim if @last_sheet_with(axle) is some(last) {
    (result is not none) == @record()[last].plan().replaced_axles().has(axle)
  }

  index = try @last_sheet_with(axle)
  if @sheet_at(index).survey.replaces(axle) { index } else { none }
}

// The last signed sheet that had an axle, up to the sheet before. It may be one that was corrected
// by a sheet without the axle.
fn Tram.last_sheet_with(self, axle: Int) -> Int? {
  spec before = @sheet_before() else -1
  claim if result is some(index) {
    0 <= index <= before and axle < @record()[index].bogies() * 2
  }

  claim every later in 0..=before {
    later <= (result else -1) or axle >= @record()[later].bogies() * 2
  }

  for index in reverse 0..=(try @sheet_before()) {
    if axle < @sheet_at(index).bogies() * 2 { return index }
  }

  none
}
