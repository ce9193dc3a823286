// The hint that's on show.
import ./advice { Advice, advise }
import ./session
import ./viewing

pub var advice: Advice? = none

// What's proved of "Do it" rests on this.
tested claim if @advice is some(shown) { shown.still_applies(session.game) }

// A trial hides the hint, and no other is given until it ends.
tested claim if session.is_supposing { @advice is none }

pub live hint = @advice.map(shown => shown.hint_in(session.game))

// The first call shows a hint, and the second carries it out.
pub fn take_hint() {
  if session.is_supposing { return }
  if @advice is some(shown) { return session.change_ink(it => shown.carry_out(edit it)) }
  @advice = advise(session.game)
  if @hint is some(shown) and shown.patch() is some(patch) { viewing.study(patch) }
}

pub fn dismiss() { @advice = none }

pub fn dismiss_if_stale() {
  if @advice is some(shown) and not shown.still_applies(session.game) { dismiss() }
}
