// A list whose items the user ticks, as in a correction's preview and the review of old lines.
import extra/tui { Event, Key }
import /src/page { Block, Row }

pub data Item<T> { value: T, is_ticked: Bool }

pub data Checklist<T> { items: List<Item<T>>, selected: Size = 0 }

pub fn Item.box<T>(self) -> Str {
  if @is_ticked { "[x]" } else { "[ ]" }
}

pub fn Checklist.current<T>(self) -> read Item<T> { @items[@selected] }

pub fn Checklist.ticked<T: Copy + Owned>(self) -> List<T> {
  @items.filter_map(item => if item.is_ticked { item.value } else { none })
}

// Scrolls so that the selected item is in view. `block` is given an item's position.
pub fn Checklist.window<T>(self, height: Size, block: fn(Size) -> Block) -> List<Row> {
  page.window(@items.size, @selected, height, block)
}

// Returns false if this isn't a key for moving in a list.
pub fn Checklist.move<T>(edit self, key: Key) -> Bool {
  @selected = page.move_in_list(key, @selected, @items.size) else return false
  true
}

// Does nothing if this isn't a key for ticking.
pub fn Checklist.tick<T>(edit self, key: Key) {
  match key {
    :char(' ') => @items[@selected].is_ticked = not @items[@selected].is_ticked
    :char('a') => for edit item in @items { item.is_ticked = true }
    :char('n') => for edit item in @items { item.is_ticked = false }
    else => {}
  }
}

// Space changes the selected box, a and n change them all, and no other key changes any.
pub spec fn Checklist.is_ticked_after<T>(self, event: Event, at: Int) -> Bool {
  match event {
    :key(:char(' '), :plain) if at == @selected => not @items[at].is_ticked
    :key(:char('a'), :plain) => true
    :key(:char('n'), :plain) => false
    else => @items[at].is_ticked
  }
}
