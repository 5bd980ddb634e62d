// Claims in other modules read the private tables by these. None of this is built.
part of state

pub spec fn State.saved_show(self, id: Str) -> SavedShow? { @shows.row(id) }

pub spec fn State.saved_job(self, show_id: Str, id: Str) -> SavedJob? { @jobs.row((show_id, id)) }

pub spec fn State.saved_jobs(self, show_id: Str) -> [Job] { @jobs_of(Crew {}, show_id) }

pub spec fn State.has_same_jobs(self, other: State) -> Bool { identical(@jobs, other.jobs) }
