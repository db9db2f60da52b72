// All the flakes in all the panes. They're kept on the GPU, and other modules can only change them
// by `Glaze.push`, `Glaze.cure`, `Glaze.fill` and `Glaze.take_back`, so what's claimed of those
// holds whatever the tools do.
import gpu
import ./chart { Pane }
import ./flake { Flake, Fresh, Push }
import ./marks { Marks }
import ./pour

pub type Glaze { pub readonly panes: gpu.Buffer<Pane>, pub readonly flakes: gpu.Buffer<Flake> }
  where panes.size == chart.cell_count

pub fn Glaze.new(panes: [Pane], flakes: [Flake]) -> Glaze {
  require panes.size == chart.cell_count
  claim result.panes.items() == panes and result.flakes.items() == flakes

  Glaze { panes: gpu.Buffer.of(panes), flakes: gpu.Buffer.of(flakes) }
}

// Gives each flake the push that has the same position in the list.
pub fn Glaze.push(edit self, pushes: gpu.Buffer<Push>) {
  require pushes.size == @flakes.size
  claim keeps_every_count(old self, self)
  claim keeps_what_is_cured(old self, self)
  claim cures_nothing(old self, self) and keeps_every_color(old self, self)
  claim every k in 0..@flakes.size {
    @flakes.items()[k] == (old @flakes).items()[k].pushed(pushes.items()[k], @panes.items())
  }

  @flakes.each((k, edit flake) => { flake = flake.pushed(pushes.items()[k], @panes.items()) })
}

// Cures each flake whose flag is set at the same position in the list.
pub fn Glaze.cure(edit self, are_lit: gpu.Buffer<Bool>) {
  require are_lit.size == @flakes.size
  claim keeps_every_count(old self, self)
  claim keeps_what_is_cured(old self, self)
  claim keeps_every_color(old self, self)
  claim every k, flake in (old @flakes).items() {
    @flakes.items()[k] == Flake { ..flake, is_cured: flake.is_cured or are_lit.items()[k] }
  }

  @flakes.each((k, edit flake) => { flake.is_cured = flake.is_cured or are_lit.items()[k] })
}

// Replaces each wet flake of the marked panes with the fresh one at the same position in the list.
pub fn Glaze.fill(edit self, marks: Marks, fresh: gpu.Buffer<Fresh>, keeps_combing: Bool) {
  require fresh.size == @flakes.size
  claim keeps_every_count(old self, self)
  claim keeps_what_is_cured(old self, self)
  claim only_fills(old self, self, marks, keeps_combing)

  // None is missed.
  claim every k, flake in (old @flakes).items() {
    if (old self).would_fill(flake, marks) {
      (now, offered) = (@flakes.items()[k], fresh.items()[k])
      now.color == offered.color and (keeps_combing or now.lean == offered.lean)
    }
  }

  @flakes.each((k, edit flake) => {
    if marks.has(chart.pane_at(@panes.items(), flake.spot)) {
      flake = flake.replaced(fresh.items()[k], keeps_combing)
    }
  })
}

// A fill that's been made, with all the flakes as it found them.
pub data PastFill { found: gpu.Buffer<Flake>, marks: Marks, keeps_combing: Bool }

// Puts back the flakes that a fill replaced, apart from any that have been cured since.
pub fn Glaze.take_back(edit self, past: PastFill) {
  require past.found.size == @flakes.size
  claim keeps_every_count(old self, self)
  claim keeps_what_is_cured(old self, self)
  claim takes_back(old self, self, past)

  @flakes.each((k, edit flake) => {
    former = past.found.items()[k]
    if not former.is_cured and past.marks.has(chart.pane_at(@panes.items(), former.spot)) {
      flake = flake.replaced(Fresh { color: former.color, lean: former.lean }, past.keeps_combing)
    }
  })
}

// Counts either the cured flakes of the marked panes, or the wet ones.
pub fn Glaze.count_marked(self, marks: Marks, is_cured: Bool) -> gpu.Value<u32> {
  @flakes.count(flake => {
    flake.is_cured == is_cured and marks.has(chart.pane_at(@panes.items(), flake.spot))
  })
}

// The prover knows nothing of a count that's made on the GPU, so this fetches a flag for each
// flake.
pub fn Glaze.has_wet_flakes(self, marks: Marks) -> Bool {
  claim result == @would_fill_any(marks)

  var are_wet = gpu.Buffer.filled(@flakes.size, false)
  are_wet.each((k, edit is_wet) => {
    flake = @flakes.items()[k]
    is_wet = not flake.is_cured and marks.has(chart.pane_at(@panes.items(), flake.spot))
  })

  (await are_wet.read()).has(true)
}

// This fetches a flag for each flake too.
pub fn Glaze.differs_from(self, others: gpu.Buffer<Flake>) -> Bool {
  require others.size == @flakes.size
  claim result == (@flakes.items() != others.items())

  var changes = gpu.Buffer.filled(@flakes.size, false)
  changes.each((k, edit differs) => { differs = @flakes.items()[k] != others.items()[k] })
  (await changes.read()).has(true)
}

pub spec fn Glaze.has_every_share(self) -> Bool {
  pour.has_every_share(@flakes.items(), @panes.items())
}

// The panes are where they were, and each has as many flakes lying in it as it had.
pub spec fn keeps_every_count(before: Glaze, after: Glaze) -> Bool {
  after.panes.items() == before.panes.items()
    and after.flakes.size == before.flakes.size
    and every pane: Pane { after.count_in(pane) == before.count_in(pane) }
}

spec fn Glaze.count_in(self, pane: Pane) -> Int {
  flake.count_in(@flakes.items(), @panes.items(), pane)
}

// Each flake that was cured is still cured, in the same place, at the same angle and in the same
// color.
pub spec fn keeps_what_is_cured(before: Glaze, after: Glaze) -> Bool {
  every k, flake in before.flakes.items() {
    if flake.is_cured { after.flakes.items().get(k) == flake }
  }
}

// Every flake is in the same place and at the same angle, though more of them may be cured.
pub spec fn moves_nothing(before: Glaze, after: Glaze) -> Bool {
  every k, flake in before.flakes.items() {
    after.flakes.items().get(k) is some(now) and now.spot == flake.spot and now.lean == flake.lean
  }
}

pub spec fn cures_nothing(before: Glaze, after: Glaze) -> Bool {
  every k, flake in before.flakes.items() {
    after.flakes.items().get(k)?.is_cured == flake.is_cured
  }
}

pub spec fn keeps_every_color(before: Glaze, after: Glaze) -> Bool {
  every k, flake in before.flakes.items() { after.flakes.items().get(k)?.color == flake.color }
}

// Only the wet flakes of the marked panes differ. Each of those is still wet, with the same serial
// and in the same place, and at the same angle if the combing is kept.
pub spec fn only_fills(before: Glaze, after: Glaze, marks: Marks, keeps_combing: Bool) -> Bool {
  every k, flake in before.flakes.items() {
    after.flakes.items().get(k) is some(now)
      and if before.would_fill(flake, marks) {
        not now.is_cured
          and now.serial == flake.serial
          and now.spot == flake.spot
          and (now.lean == flake.lean or not keeps_combing)
      } else {
        now == flake
      }
  }
}

// Each flake that the fill replaced, and that's still wet, has its old color. It has its old angle
// too, unless the combing was kept. Nothing else differs.
pub spec fn takes_back(before: Glaze, after: Glaze, past: PastFill) -> Bool {
  every k, flake in before.flakes.items() {
    past.found.items().get(k) is some(former)
      and after.flakes.items().get(k) is some(now)
      and if before.would_fill(former, past.marks) and not flake.is_cured {
        lean = if past.keeps_combing { flake.lean } else { former.lean }
        now == Flake { ..flake, color: former.color, lean }
      } else {
        now == flake
      }
  }
}

// This is a record of the fill that was made in that glaze.
pub spec fn PastFill.is_of(self, glaze: Glaze, marks: Marks, keeps_combing: Bool) -> Bool {
  @found.items() == glaze.flakes.items()
    and identical(@marks, marks)
    and @keeps_combing == keeps_combing
}

pub spec fn Glaze.would_fill_any(self, marks: Marks) -> Bool {
  any flake in @flakes.items() { @would_fill(flake, marks) }
}

spec fn Glaze.would_fill(self, flake: Flake, marks: Marks) -> Bool {
  not flake.is_cured and @panes.items().get(flake.spot.cell()) is some(pane) and marks.has(pane)
}
