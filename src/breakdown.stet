// Divides a call's steps among its routine's lines, by running the program again. Each step goes to
// the routine's innermost open call: to its own steps if it's running, and otherwise to the line
// where it waits. A call or a return only concerns two routines, however many calls are open.
import ./assembler { Program }
import ./job { Job }

// A call that finished.
pub data Call { routine: Int, began_at: Int, size: Int, cost: Int }

pub data Row {
  site: Int?,  // the position of a `call`, or none for the routine's own steps
  calls: Int = 0,
  largest: Int = 0,
  steps: Int = 0,
}

pub type Breakdown { pub readonly call: Call, pub readonly rows: List<Row> }
  claim @rows.sum(row => row.steps) == @call.cost

// `calls` are from a run of this job, and each is of a different routine.
pub fn break_down(job: Job, calls: [Call]) -> List<Breakdown> {
  claim result.map(breakdown => breakdown.call) == calls

  program = job.program
  var accounts = Accounts.new(program, calls)
  var open = List<(Int?, Int)>()  // each call's site, and when it began
  job.rerun(event => match event {
    :began(routine, called_at, now) => {
      open.push((called_at, now))
      if called_at is some(site)
          and edit accounts.open_at(program.owners[site], now) is some(caller) {
        caller.wait(site, now)
      }

      if edit accounts.open_at(routine, now) is some(callee) { callee.enter(now) }
    }
    :finished(routine, call) => {
      (called_at, began_at) = open.pop() else panic("a call is open")
      now = began_at + call.cost
      if edit accounts.open_at(routine, now) is some(callee) { callee.leave(now) }
      if called_at is some(site)
          and edit accounts.open_at(program.owners[site], now) is some(caller) {
        caller.resume(call.size, now)
      }
    }
  })

  calls.map(call => accounts.close(call))
}

type Accounts { by_routine: List<Account?> }

fn Accounts.new(program: Program, calls: [Call]) -> Accounts {
  var by_routine = List<Account?>.filled(program.routines.size, none)
  for call in calls { by_routine[call.routine] = Account.new(call) }
  Accounts { by_routine }
}

// Returns the routine's account if its call began before this step, and ends after it.
fn Accounts.open_at(self, routine: Int, now: Int) -> edit Account? {
  edit account = try @by_routine[routine]
  if 0 < now - account.call.began_at < account.call.cost { account } else { none }
}

fn Accounts.close(self, call: Call) -> Breakdown {
  if @by_routine[call.routine] is some(account) and account.call == call {
    return (copy account).close()
  }

  panic("each call is of a different routine")
}

const own_row = 0

// A breakdown so far. Its methods are told what the routine's calls do within `call`.
type Account {
  call: Call,
  now: Int,
  rows: List<Row> = [Row { site: none }],
  row_of_site: Map<Int, Int> = Map(),
  waiting: List<Int> = [],  // the row of each call that's waiting, with the innermost last
}
  claim @rows.sum(row => row.steps) == @now - @call.began_at

fn Account.new(call: Call) -> Account { Account { call, now: call.began_at } }

// The innermost call has run up to a `call`, and waits there.
fn Account.wait(edit self, site: Int, now: Int) {
  @charge(own_row, now)
  row = @row_of_site.get_or_insert(site, @rows.size)
  if row == @rows.size { @rows.push(Row { site }) }
  @waiting.push(row)
}

// What the innermost call waited for has returned, and had this size.
fn Account.resume(edit self, size: Int, now: Int) {
  row = @waiting.pop() else panic("a call is waiting")
  @charge(row, now)
  @rows[row].calls += 1
  @rows[row].largest = max(@rows[row].largest, size)
}

// The routine is called again, while its other calls wait.
fn Account.enter(edit self, now: Int) { @charge(@waiting[@waiting.size - 1], now) }

// The innermost call has run to its end.
fn Account.leave(edit self, now: Int) { @charge(own_row, now) }

fn Account.charge(edit self, row: Int, now: Int) {
  @rows[row].steps += now - @now
  @now = now
}

// Most steps come first. Ties go by line, with the own steps last.
fn Account.close(take self) -> Breakdown {
  var account = take self
  account.leave(account.call.began_at + account.call.cost)
  Breakdown {
    call: account.call,
    rows: account.rows.sorted_by(row => (-row.steps, row.site else Int.max_value())),
  }
}
