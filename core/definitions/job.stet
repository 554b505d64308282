// Raking a whole survey, as a definition for proofs. Samples are numbered as in cells.stet.

import ../speed/blocks { Axis }
import ./model
import ./omission { Grouping }

pub spec data Job {
  grouping: Grouping,
  weights: List<F64>,
  axes: List<Axis>,
  tolerance: F64,
  limit: Int,
}

// Each cell's starting weight in a sample.
pub spec fn Job.start(self, sample: Int) -> [F64] { @grouping.sums_without(@weights, sample) }

pub spec fn Job.stops_at(self, sample: Int, iterations: Int) -> Bool {
  model.stops_at(@start(sample), @axes, @tolerance, @limit, iterations)
}

pub spec fn Job.raked(self, sample: Int, iterations: Int) -> [F64] {
  model.after(@start(sample), @axes, iterations)
}

// What each category of each axis comes to.
pub spec fn Job.reached(self, sample: Int, iterations: Int) -> [List<F64>] {
  opaque

  claim result.size == @axes.size
  claim every at, sums in result {
    sums.size == @axes[at].totals.size and every category, sum in sums {
      identical(sum, model.reached(@raked(sample, iterations), @axes[at], category))
    }
  }

  raked = @raked(sample, iterations)
  @axes.map(
    axis => range_list(0, axis.totals.size).map(category => model.reached(raked, axis, category))
  )
}

// Whatever a village's starting weights are, its replicate is raked the same.
pub proof fn ignores_its_village(job: Job, weights: [F64], village: Int, iterations: Int) {
  changed = Job { ..job, weights }

  require job.grouping.is_valid(),
    omission.differ_only_in(job.grouping, job.weights, weights, village)

  claim changed.stops_at(village, iterations) == job.stops_at(village, iterations)
  claim identical(changed.raked(village, iterations), job.raked(village, iterations))

  omission.leaves_no_trace(job.grouping, job.weights, weights, village)
}
