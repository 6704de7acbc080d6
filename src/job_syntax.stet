// Reads jobs as an operator types them, and holds the rules for their names.
import printf
import ./input { BadInput, read_count, read_seed }
import ./jobs { Job }

pub spec fn have_different_names(jobs: [Job]) -> Bool {
  every later in 0..jobs.size {
    every earlier in 0..later { jobs[earlier].name != jobs[later].name }
  }
}

pub fn read_all(typed: [Text]) -> List<Job> {
  claim if succeeds { have_different_names(result) }

  var jobs = List<Job>(), names = Set<Text>()
  for index, text in typed {
    invariant every listed in jobs { names.has(listed.name) }

    job = read_job(index + 1, text)
    if names.has(job.name) { fail BadInput("the job name \"{job.name}\" is used twice") }

    names.add(job.name)
    jobs.push(job)
  }

  jobs
}

// --draws is for the new jobs, so a kept one has to have its own count.
pub fn read_kept(typed: [Text]) -> List<Job> {
  claim if succeeds {
    every job in result { job.draws is not none }
  }

  kept = read_all(typed)
  if kept.first_where(job => job.draws is none) is some(uncounted) {
    fail BadInput("{uncounted.name} is kept, so it needs its own number of draws. Write SEED:DRAWS")
  }

  kept
}

// For a report with no --draws. If one job has a count, they all need one.
pub fn refuse_partial_counts(jobs: [Job]) {
  if jobs.any(job => job.draws is not none)
      and jobs.first_where(job => job.draws is none) is some(uncounted) {
    fail BadInput("{uncounted.name} needs a number of draws too. Write SEED:DRAWS, or give --draws")
  }
}

// Reads SEED or JOB=SEED, with or without :DRAWS. A job that has no name goes by its position.
fn read_job(position: Int, text: Str) -> Job {
  // A list of kept jobs is never read as one, however they're joined. Each has a colon before its
  // count.
  claim if succeeds { text.bytes.count(byte => byte == ':') <= 1 }

  (before, after) = text.cut_last('=')
  name = if after is none or before.is_blank() { "job {position}" } else { read_name(before) }
  (typed_seed, typed_draws) = (after else before).cut(':')
  seed = read_seed("the seed of {name}", typed_seed)
  draws = if typed_draws is some(count) {
    read_count("the number of draws of {name}", count)
  } else {
    none
  }

  // Neither the count nor the name has a colon, which leaves just the one before the count.
  prove if typed_draws is some(count) { not count.has(':') }
  prove if after is not none { not before.has(':') }
  prove (after else before).bytes.count(byte => byte == ':') <= 1
  Job { name, seed, draws }
}

// Refuses a name that could be a list of jobs, or that could pass for another by its spaces.
fn read_name(typed: Str) -> Text {
  name = printf.replace_control_chars(typed)
  has_separator = typed.has('=') or typed.has(':') or typed.has(',')
  if has_separator or typed.starts_with(" ") or typed.ends_with(" ") {
    fail BadInput(
      "the job name \"{name}\" can't hold '=', ':' or ',', or begin or end with a space. "
        + "Give one job to an argument"
    )
  }

  name
}
