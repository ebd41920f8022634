// Which gaps count toward the tightest clearance. Every figure on the page comes through `counts`,
// by way of a report.
import ./clearance { Gap, wide_gap }
import ./run { Encounter, Run, is_real }

// A corner can swing almost this many millimeters further between two checked steps.
pub const least_room = 50

// A guide is built to be close, so its gap only counts if a corner could clip it.
fn counts(gap: Gap, is_guide: Bool) -> Bool { not is_guide or gap < least_room }

// Where each run first comes nearest to each obstacle, if that gap counts. If it doesn't, no wider
// one does. `guides` says, for each obstacle, whether it's one.
pub fn approaches_that_count(runs: [Run], guides: [Bool]) -> List<Encounter> {
  require every run in runs { run.gaps.size == guides.size }
  claim cover_what_counts(result, runs, guides)

  var approaches = List<Encounter>()
  for run in 0..runs.size {
    for obstacle, gaps in runs[run].gaps {
      gap = gaps.min() else continue
      if not counts(gap, guides[obstacle]) { continue }
      step = gaps.find(gap) else panic("the least gap is one of them")
      approaches.push(Encounter { step, run, obstacle, gap })
    }
  }

  approaches
}

// Each one happens and counts, and a gap that counts always has one that's no wider.
pub spec fn cover_what_counts(approaches: [Encounter], runs: [Run], guides: [Bool]) -> Bool {
  (every it in approaches {
    is_real(it, runs) and (not guides[it.obstacle] or it.gap < 50)
  })
    and every run in 0..runs.size {
      every obstacle, gaps in runs[run].gaps {
        every gap in gaps {
          (guides[obstacle] and gap >= 50)
            or any it in approaches { it.run == run and it.obstacle == obstacle and it.gap <= gap }
        }
      }
    }
}

// Of equal gaps, it's the earliest.
pub fn tightest_among(approaches: [Encounter]) -> Encounter? {
  approaches.min_by(it => (it.gap, it.step))
}

pub fn least_that_counts(run: Run, step: Size, guides: [Bool]) -> Gap {
  require guides.size == run.gaps.size, every gaps in run.gaps { step < gaps.size }

  var least: Gap = wide_gap
  for obstacle, gaps in run.gaps {
    if counts(gaps[step], guides[obstacle]) { least = min(least, gaps[step]) }
  }

  least
}
