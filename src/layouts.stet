// The layouts that the student has kept, and which of them the others are compared with.
import ./entrances { Layout }

pub table Letter | title: Str {
  a              | "A"
  b              | "B"
  c              | "C"
  d              | "D"
}

pub type Keeping = kept(Letter) | already_kept(Letter) | full

pub type Shelf { slots: [Layout?; 4] = [none; 4], pub readonly baseline: Letter? = none }
  // The baseline is a layout that's kept, and there's one whenever any is.
  claim match @baseline {
    some(letter) => @slots[Int(letter)] is not none
    none => every letter: Letter { @slots[Int(letter)] is none }
  }
  // No layout has two letters.
  claim every one: Letter {
    every other: Letter {
      one == other or @slots[Int(one)] is none or @slots[Int(one)] != @slots[Int(other)]
    }
  }

pub fn Shelf.new() -> Shelf { Shelf {} }

pub fn Shelf.layout(self, letter: Letter) -> Layout? { @slots[Int(letter)] }

pub fn Shelf.kept_layout(self, letter: Letter) -> Layout {
  @layout(letter) else panic("only a layout that's kept is drawn or picked")
}

pub fn Shelf.letters(self) -> List<Letter> {
  Letter.all.filter(letter => @layout(letter) is not none)
}

pub fn Shelf.layouts(self) -> List<Layout> { Letter.all.filter_map(letter => @layout(letter)) }

pub fn Shelf.keep(edit self, layout: Layout) -> Keeping {
  spec was = old self
  claim match result {
    :kept(letter) => was.is_first_free(letter)
    :already_kept(letter) => was.layout(letter) == layout
    :full => every letter: Letter { was.layout(letter) is some(other) and other != layout }
  }

  claim every letter: Letter {
    @layout(letter) == if result == :kept(letter) { some(layout) } else { was.layout(letter) }
  }

  claim if was.baseline is not none { @baseline == was.baseline }

  if Letter.all.first_where(letter => @layout(letter) == layout) is some(letter) {
    return :already_kept(letter)
  }

  free = Letter.all.first_where(letter => @layout(letter) is none) else return :full
  @slots[Int(free)] = layout
  if @baseline is none { @baseline = free }
  :kept(free)
}

spec fn Shelf.is_first_free(self, letter: Letter) -> Bool {
  @layout(letter) is none and every other: Letter {
    if Int(other) < Int(letter) { @layout(other) is not none }
  }
}

pub fn Shelf.make_baseline(edit self, letter: Letter) {
  require @layout(letter) is not none
  claim @baseline == letter and @slots == old @slots

  @baseline = letter
}

pub fn Shelf.forget(edit self, letter: Letter) {
  // The others keep their letters.
  claim every other: Letter {
    @layout(other) == if other == letter { none } else { (old self).layout(other) }
  }

  claim if old @baseline != letter {
    @baseline == old @baseline
  } else if @baseline is some(heir) {
    every other: Letter {
      if @layout(other) is not none { Int(heir) <= Int(other) }
    }
  }

  var slots = @slots
  slots[Int(letter)] = none
  earliest = Letter.all.first_where(other => slots[Int(other)] is not none)
  self = Shelf { slots, baseline: if @baseline == letter { earliest } else { @baseline } }
}
