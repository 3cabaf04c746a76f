// A program with its numbers and limits. The machine does just the same each time that it runs one.
// So what a run is too long to keep, or only an option needs, can be found by running it again.
import ./assembler { Program }
import ./machine { Limits }
import ./meter { Measurement }

pub type Job {
  pub readonly program: Program,
  pub readonly arguments: List<Int>,
  pub readonly limits: Limits,
}
  claim @program.is_well_formed()

pub fn Job.new(take program: Program, arguments: [Int] = [], limits: Limits = Limits {}) -> Job {
  proved require program.is_well_formed()
  claim result.arguments == arguments and result.limits == limits

  Job { program, arguments, limits }
}

pub type Event =
  // `site` is the position of its `call`, and `now` is the steps up to and including that
  | began(routine: Int, site: Int?, now: Int)
  | finished(routine: Int, call: Measurement)

// Runs the job without its prints, and tells `on_call` as each call begins and finishes. Unlike the
// machine, it also tells of main's first call, which is the only one with no site.
pub fn Job.rerun(self, on_call: fn(Event)) {
  on_call(:began(@program.main, none, 0))
  _ = machine.run(
    @program,
    @arguments,
    @limits,
    _ => {},
    event => match event {
      :began(site, now) => on_call(:began(@program.callee_at(site), site, now))
      :finished(routine, call) => on_call(:finished(routine, call))
    },
  )
}
