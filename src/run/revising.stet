// What a rescue and a setting do to a run. Each replaces its recipe with the next revision.
part of run

// A rescue's rule is among the claims on `apply` about where a run will end.
fn Run.adopt_rescue(edit self, rescue: Rescue) {
  proved require @allows(:rescue(rescue))

  (@phase, @revision, @remaining) = (:ready, rescue.revision, rescue.remaining)
  @assumed = @narrowed(@layer_number())
}

pub fn Run.next_setting(self, layer: Int, nm: Amount) -> Setting {
  Setting { revision: @revision + 1, layer, nm }
}

// A setting is the next revision. It takes the place of a rescue that's due, or of advice that it
// lifts. Otherwise it leaves a run where it stands.
spec fn setting_rules(was: Run, now: Run, setting: Setting) -> Bool {
  now.revision == was.revision + 1
    and now.phase
      == (if was.phase is :interrupted or setting.lifts_advice { :ready } else { was.phase })
    and sets_just_that_layer(was, now, setting.layer, setting.nm)
}

// The layer ends where it was set, and no other gets more or less than it was going to.
spec fn sets_just_that_layer(was: Run, now: Run, layer: Int, nm: Nm) -> Bool {
  now.current == was.current
    and (if layer <= now.finished.size { now.is_reached_by(layer, nm, 0) })
    and every at, more in now.remaining {
      if now.finished.size + 1 + at == layer {
        now.is_reached_by(layer, nm, more)
      } else {
        more == was.remaining[at]
      }
    }
}

fn Run.set_layer(edit self, setting: Setting) {
  proved require @allows(:setting(setting))

  Setting { revision, layer, nm, lifts_advice } = setting
  if layer > @finished.size {
    @remaining[layer - @layer_number()] = nm - @already_on(layer)
  }

  if layer == @layer_number() { @assumed = @narrowed(layer) }
  if @phase is :interrupted or lifts_advice { @phase = :ready }
  @revision = revision
}
