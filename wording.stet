// Keeps the stretches of one clause that fit its count, while that count is still being found out.

import ./counts { Count, CountEvent, CountRange, next_range }
import ./limits { out_of_room }

type Stretch { fits: CountRange, text: Text }

// What a reader should get from these stretches, if the count is this.
spec fn fitting(stretches: [Stretch], count: Count) -> [u8] {
  stretches.flat_map(stretch => if stretch.fits.has(count) { stretch.text.bytes } else { [] })
}

pub type Wording {
  pub readonly possible: CountRange = :unknown,
  sure: Text = "",              // This is known to be kept, whatever the count turns out to be.
  waiting: List<Stretch> = [],  // These come after `sure`.
  pub readonly held: Size = 0,
}
  claim @held == @sure.size + @waiting.sum(stretch => stretch.text.size)
  // Text isn't held if it's known to be left out, and only waits behind some that's in doubt.
  claim every stretch in @waiting { stretch.fits.overlaps(@possible) and stretch.text != "" }
  claim if @waiting.first() is some(first) { not first.fits.covers(@possible) }

// What has yet to be taken, if the count turns out to be this.
spec fn Wording.text_for(self, count: Count) -> [u8] { @sure.bytes + fitting(@waiting, count) }

pub fn Wording.new() -> Wording { Wording {} }

pub fn Wording.add(edit self, fits: CountRange, text: Str) {
  claim @possible == old @possible and @held <= old @held + text.size
  claim every count: Count {
    if @possible.has(count) {
      @text_for(count) == (old self).text_for(count) + if fits.has(count) { text.bytes } else { [] }
    }
  }

  if text.is_empty() or not fits.overlaps(@possible) { return }
  @held = Size.of(@held + text.size) else out_of_room()
  if @waiting.is_empty() and fits.covers(@possible) {
    @sure.add(text)
  } else if edit @waiting.last() is some(last) and last.fits == fits {
    last.text.add(text)
  } else {
    @waiting.push(Stretch { fits, text })
  }
}

pub fn Wording.learn(edit self, event: CountEvent) {
  claim @possible == next_range(old @possible, event) and @held <= old @held
  claim every count: Count {
    if @possible.has(count) { @text_for(count) == (old self).text_for(count) }
  }

  stretches = replace(edit @waiting, [])
  @held = @sure.size
  @possible = next_range(@possible, event)
  for at, stretch in stretches {
    invariant @held <= old @sure.size + stretches[..at].sum(done => done.text.size)

    @add(stretch.fits, stretch.text)
  }
}

// Moves the text that's known to be kept, and has nothing waiting before it, to the end of `out`.
pub fn Wording.release(edit self, edit out: Text) {
  claim every count: Count {
    out.bytes + @text_for(count) == (old out).bytes + (old self).text_for(count)
  }

  claim if @possible is :zero | :one | :many { @held == 0 }

  out.add(@sure)
  @held -= @sure.size
  @sure = ""  // `clear` would leave each open clause with a buffer the size of its longest run.
}
