// Lemmas about runs of the model.
part of model

proof fn State.stays_ended(self, program: Program, max_steps: Int, m: Int, n: Int) {
  require 0 <= m <= n, @after(program, max_steps, m).status is not :running
  decreases n
  claim @after(program, max_steps, n) == @after(program, max_steps, m)

  if n > m { @stays_ended(program, max_steps, m, n - 1) }
}

proof fn State.after_joins(self, program: Program, max_steps: Int, m: Int, n: Int) {
  require m >= 0, n >= 0
  decreases n
  claim @after(program, max_steps, m).after(program, max_steps, n)
    == @after(program, max_steps, m + n)

  if n > 0 { @after_joins(program, max_steps, m, n - 1) }
}

proof fn State.has_count(self, program: Program, max_steps: Int, count: Count) {
  require count.value >= 0

  spec later = @after(program, max_steps, count.value)
  claim @leads_to(program, max_steps, later)
  claim later.status is :running or @ends_in(program, max_steps, later.end())
}

pub proof fn State.takes_a_step(self, program: Program, max_steps: Int) {
  spec next = @next(program, max_steps)
  claim @leads_to(program, max_steps, self) and @leads_to(program, max_steps, next)
  claim next.status is :running or @ends_in(program, max_steps, next.end())
  claim @status is :running or @ends_in(program, max_steps, @end())

  @has_count(program, max_steps, Count { value: 0 })
  @has_count(program, max_steps, Count { value: 1 })
  unfold @after(program, max_steps, 0)
  unfold @after(program, max_steps, 1)
}

pub proof fn State.leads_on(self, program: Program, max_steps: Int, middle: State, last: State) {
  require @leads_to(program, max_steps, middle), middle.leads_to(program, max_steps, last)
  claim @leads_to(program, max_steps, last)

  prove every m: Count {
    every n: Count {
      if m.value >= 0 and n.value >= 0 {
        @leads_to(
          program,
          max_steps,
          @after(program, max_steps, m.value).after(program, max_steps, n.value),
        )
      }
    }
  } by {
    @after_joins(program, max_steps, m.value, n.value)
  }
}

pub proof fn State.ends_later(self, program: Program, max_steps: Int, middle: State, end: End) {
  require @leads_to(program, max_steps, middle), middle.ends_in(program, max_steps, end)
  claim @ends_in(program, max_steps, end)

  prove every m: Count {
    every n: Count {
      if m.value >= 0
          and n.value >= 0
          and @after(program, max_steps, m.value).after(program, max_steps, n.value).end() == end {
        @ends_in(program, max_steps, end)
      }
    }
  } by {
    @after_joins(program, max_steps, m.value, n.value)
  }
}

// The real machine's core may have spare registers after the call's own.
pub spec fn without_spares(program: Program, wide: Core) -> Core {
  Core { ..wide, registers: wide.registers.first_items(program.register_count(wide.position)) }
}

pub spec fn is_in_routine(program: Program, wide: Core) -> Bool {
  0 <= wide.position < program.code.size
    and program.register_count(wide.position) <= wide.registers.size
}

// A well-formed program never uses the spares.
pub proof fn spares_are_ignored(program: Program, wide: Core) {
  require program.is_well_formed(), is_in_routine(program, wide)

  spec narrow = without_spares(program, wide)
  claim match core.step(program.code, wide) {
    some(to) => is_in_routine(program, to)
      and core.step(program.code, narrow) == without_spares(program, to)
      and program.code[wide.position].opcode is not :print | :allocate | :call | :leave
    none => core.step(program.code, narrow) is none
  }

  claim core.fault(program.code[wide.position], narrow.registers)
    == core.fault(program.code[wide.position], wide.registers)
}

// Steps within a call are the model's steps too, and each is charged once.
pub proof fn State.follows_core(self, program: Program, max_steps: Int, from: Core, to: Core) {
  require program.is_well_formed(),
    is_in_routine(program, from),
    @status is :running,
    @core == without_spares(program, from)
  require core.reaches(program.code, from, to), to.steps <= max_steps
  decreases to.steps - from.steps
  claim is_in_routine(program, to) and @leads_to(program, max_steps, State {
    ..self,
    core: without_spares(program, to),
    costs: cost.charged(@costs, to.steps - from.steps),
  })

  before = core.last_before(program.code, from, to)
  cost.charges_add(@costs, before.steps - from.steps, 1)
  if to.steps == from.steps {
    @takes_a_step(program, max_steps)
  } else {
    @follows_core(program, max_steps, from, before)
    middle = State {
      ..self,
      core: without_spares(program, before),
      costs: cost.charged(@costs, before.steps - from.steps),
    }

    spares_are_ignored(program, before)
    middle.takes_a_step(program, max_steps)
    @leads_on(program, max_steps, middle, middle.next(program, max_steps))
  }
}
