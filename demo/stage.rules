# A winch mustn't move once the controller that owns it has been released. The release may come
# before the attach. Freeing a controller releases it, for the winches that it owns.
rule no_move_after_release(controller, winch)
  apart:    attach(controller, winch) -> owned
  owned:    detach(controller, winch) -> apart
  owned:    release(controller)       -> released
  owned:    freed(controller)         -> released
  apart:    release(controller)       -> retired
  retired:  attach(controller, winch) -> released
  released: move(winch)               -> fail

# `_` is any object, so this is about a winch and all of its controllers.
rule one_owner(winch)
  spare: attach(_, winch) -> owned
  owned: detach(_, winch) -> spare
  owned: attach(_, winch) -> fail

# This is about every trap and every winch, though no event names both.
rule no_move_over_an_open_trap(trap, winch)
  shut: open(trap)  -> open
  open: close(trap) -> shut
  open: freed(trap) -> shut
  open: move(winch) -> fail

# A trap has to be closed before it's freed, and before the show ends.
rule closed(trap)
  shut: open(trap)  -> open
  open: close(trap) -> shut
  open: freed(trap) -> fail then shut
  open: at end      -> fail

# Two uses of `_` needn't be the same object, so `one_owner` would let anyone detach a winch.
rule only_owner_detaches(controller, winch)
  apart: attach(controller, winch) -> owned
  owned: detach(controller, winch) -> apart
  apart: detach(controller, winch) -> fail
