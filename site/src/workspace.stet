// The job that's open, and all that follows from it.
import ./rules/clusters { clusters_of }
import ./rules/review { review_of }
import ./rules/sample { sample_job }
import ./rules/survey { tubes_of }

pub var job = sample_job()

pub live tubes = tubes_of(@job)
pub live review = review_of(@job, @tubes)
pub live clusters = clusters_of(@tubes)
