// Chooses the plan for a commit.

part of filter

// Returns the paths of a kept call's first plan.
fn Filter.first_choice(self, writes: Patch, call: Call) -> List<Text> fails Error {
  // Only a rename can put a tree where a file was. Searching for one would slow a sale in a large
  // folder.
  if not call.is_rename
      and call.routes is [route]
      and paths.node_at(@real_view(), route) is some(:file(_)) {
    return ["{route}"]
  }

  @changes_after(writes, call.routes, :by_sectors)
}

// Whether a restart would find all that an earlier filter planned for these paths, alone or with
// the strays that they free.
spec fn Filter.has_plan_of(
  self,
  earlier: Filter,
  chosen: [Text],
  aim: Aim,
  pending: Patch,
) -> Bool {
  earlier.plan(chosen, aim, pending) returns plain
    and (restarts_as(@real(), earlier.planned(plain.draft))
      or (earlier.plan_with_strays(chosen, pending, plain.moves) returns some(wider)
        and restarts_as(@real(), earlier.planned(wider.draft))))
}

fn Filter.commit_for(edit self, chosen: [Text], aim: Aim, pending: Patch = Map()) fails Error {
  proved require @is_inside(pending)
  claim if fails and @has_power() { identical(self, old self) }
  claim if fails :overlay_full | :volume_full { identical(self, old self) }
  claim if succeeds { sees_the_same((old self).seen_with(pending), @seen()) }
  claim if (old self).plan(chosen, aim, pending) returns _ {
    @has_plan_of(old self, chosen, aim, pending)
      or (fails and restarts_as(@real(), (old self).real()))
  } else {
    fails and identical(self, old self)
  }

  var plan = @plan(chosen, aim, pending)

  // Moving strays can take room, and the session may have damaged them. Neither is a reason to
  // refuse the chosen paths.
  var is_settled = aim is :staying_small
  if is_settled {
    {
      if @plan_with_strays(chosen, pending, plan.moves) is some(wider) {
        @carry_out(wider.draft, pending)
        @strays.update(wider.moves, is_settled)
        return
      }
    } catch :overlay_full | :volume_full | :damaged(_) {
      is_settled = false
    }
  }

  @carry_out(take plan.draft, pending)
  @strays.update(take plan.moves, is_settled)
}

// The sectors of the real volume that a commit has to change, and what that does to its places.
data Plan { draft: Patch, moves: Moves }

fn Filter.plan(self, chosen: [Text], aim: Aim, pending: Patch = Map()) -> Plan fails Error {
  claim if succeeds { @has_power() }

  // It's just what `plan_commit` made of the real volume, so that function's claims are true of it.
  claim before plan_commit(start) { identical(start, @real()) }
  claim if succeeds {
    any plan_commit(finished) returned _ { identical(finished.draft, result.draft) }
  }

  @check_power()
  session = Session.new(@layout, @overlay, aim, pending)
  var real = @real_view(), moves = Moves {}
  _ = plan_commit(edit real, session, chosen.map(path => Route.parse_below_root(path)), edit moves)
  Plan { draft: take real.draft, moves }
}

// Plans the chosen paths again, along with the strays that their moves free, and those that these
// free in turn. It takes only strays that are unchanged, so committing them just moves them.
// Returns none if there aren't any.
fn Filter.plan_with_strays(self, chosen: [Text], pending: Patch, moves: Moves) -> Plan?
    fails Error {
  claim before Filter.plan(_, planned) {
    every path in planned {
      chosen.has(path) or any keep_unchanged returned listed { listed.has(path) }
    }
  }

  var freed = @strays.freed_by(moves)
  if freed.is_empty() { return none }

  session = Session.new(@layout, @overlay, pending: pending)
  var paths = copy chosen, tried = Set.of(chosen), wider: Plan? = none
  loop {
    invariant every path in paths {
      chosen.has(path) or any keep_unchanged returned listed { listed.has(path) }
    }

    untried = freed.filter(path => tried.add(path))
    unchanged = keep_unchanged(@real_view(), session, untried.map(path => Route.parse(path)))
    if unchanged.is_empty() { return wider }

    paths += unchanged
    plan = @plan(paths, :staying_small, pending)
    freed = @strays.freed_by(plan.moves)
    wider = plan
  }
}

fn Filter.changes(self, path: Str, comparison: Comparison) -> List<Text> fails Error {
  session = @session()
  find_changes(@real_view(), session, Route.parse(path), comparison)
}

// Returns what would have changed at or below these routes, once the writes were made.
fn Filter.changes_after(self, writes: Patch, routes: [Route], comparison: Comparison) -> List<Text>
    fails Error {
  claim if succeeds {
    every path in result {
      any route in routes { is_in_tree(path, "{route}") }
    }
  }

  session = Session.new(@layout, @overlay, pending: writes)
  var changed = List<Text>()
  for route in routes {
    // A name that's on neither side needs no commit.
    changed += find_changes(@real_view(), session, route, comparison) catch :missing(_) { continue }
  }

  changed
}
