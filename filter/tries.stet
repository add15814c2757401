// Chooses the plan for a commit. The plan that leaves least in the overlay can need room that isn't
// there, so a commit has several tries. It carries out the first that fits, and one that doesn't
// changes nothing. In order, they are:
//
// 1. For a tree or a kept call, all that has changed or just lies somewhere else, :staying_small.
// 2. The paths that were given, or else only those that have changed, :staying_small.
// 3. The same paths, :fitting_now.
// 4. For a kept call that the overlay refused, the same paths, :sparing_overlay.
// 5. If the overlay refuses that too, the driver makes the call again with a sector of its own for
//    the new entry, and the tries start over. That's `store_or_redo`, in fs/volume.stet.
//
// Each of the first two is tried with the strays that it frees, and then without them.

part of filter

// What a commit was asked for. A kept call has only its kept routes here.
type Request = paths([Text]) | tree(Str) | kept_call(Call)

// Goes through tries 1 to 4. `pending` has a kept call's writes.
fn Filter.commit_first_fit(edit self, request: Request, pending: Patch = Map()) fails Error {
  proved require @is_inside(pending)
  claim if fails and @has_power() { identical(self, old self) }
  claim if succeeds { sees_the_same((old self).seen_with(pending), @seen()) }
  claim @has_all_or_none(old self, request, pending, succeeds)

  @check_power()
  if @widest_choice(request, pending) is some(widest) {
    if @try_commit(widest, :staying_small, pending) { return }
  }

  needed = @needed_choice(request, pending)
  if @try_commit(needed, :staying_small, pending) { return }

  @commit_for(needed, :fitting_now, pending) catch :overlay_full {
    // This only spends the volume to spare the overlay. If the volume has nothing to spend, it's
    // still the overlay that stopped the call, so that's the error.
    if request is :kept_call(_) and @try_commit(needed, :sparing_overlay, pending) { return }
    fail :overlay_full
  }
}

// Returns the paths of the first try, if the request has one. They include what was replaced by an
// equal file or folder, so that it leaves the overlay too.
fn Filter.widest_choice(self, request: Request, pending: Patch) -> List<Route>? fails Error {
  match request {
    :paths(_) => none
    :tree(path) => @changes(path, :by_sectors)
    // Only a rename can put a tree where a file was. Searching for one would slow a sale in a large
    // folder.
    :kept_call(Call { routes: [route], is_rename: false }) if @has_real_file(route) => [route]
    :kept_call(call) => @changes_after(pending, call.routes, :by_sectors)
  }
}

// Returns the paths of the later tries, which the request can't do without.
fn Filter.needed_choice(self, request: Request, pending: Patch) -> List<Route> fails Error {
  match request {
    :paths(given) => parse_each(given)
    :tree(path) => @changes(path, :by_contents)
    :kept_call(call) => @changes_after(pending, call.routes, :by_contents)
  }
}

fn parse_each(given: [Text]) -> List<Route> fails Error {
  given.map(path => Route.parse_below_root(path))
}

fn Filter.has_real_file(self, route: Route) -> Bool fails Error {
  paths.node_at(@real_view(), route) is some(:file(_))
}

// Whether a restart would find all of one try's plan, or else none of a commit that didn't finish.
// That has to be so wherever the power is cut.
spec fn Filter.has_all_or_none(
  self,
  earlier: Filter,
  request: Request,
  pending: Patch,
  is_finished: Bool,
) -> Bool {
  @has_plan_for(earlier, request, pending)
    or (not is_finished and (identical(self, earlier) or restarts_as(@real(), earlier.real())))
}

// This spells out each request's plans, so that it checks which paths the tries are given.
spec fn Filter.has_plan_for(self, earlier: Filter, request: Request, pending: Patch) -> Bool {
  match request {
    :paths(given) => parse_each(given) returns chosen
      and (@has_plan_of(earlier, chosen, :staying_small, pending)
        or @has_plan_of(earlier, chosen, :fitting_now, pending))
    :tree(path) => (earlier.changes(path, :by_sectors) returns widest
        and @has_plan_of(earlier, widest, :staying_small, pending))
      or (earlier.changes(path, :by_contents) returns changed
        and (@has_plan_of(earlier, changed, :staying_small, pending)
          or @has_plan_of(earlier, changed, :fitting_now, pending)))
    :kept_call(call) => (earlier.widest_choice(request, pending) returns some(widest)
        and @has_plan_of(earlier, widest, :staying_small, pending))
      or (earlier.changes_after(pending, call.routes, :by_contents) returns changed
        and any aim: Aim { @has_plan_of(earlier, changed, aim, pending) })
  }
}

// Whether a restart would find all that an earlier filter planned for these paths, alone or with
// the strays that they free.
spec fn Filter.has_plan_of(
  self,
  earlier: Filter,
  chosen: [Route],
  aim: Aim,
  pending: Patch,
) -> Bool {
  earlier.plan(chosen, aim, pending) returns plain
    and (restarts_as(@real(), earlier.planned(plain.draft))
      or (earlier.plan_with_strays(chosen, pending, plain.moves) returns some(wider)
        and restarts_as(@real(), earlier.planned(wider.draft))))
}

// Makes one try, and returns whether there was room for it.
fn Filter.try_commit(edit self, chosen: [Route], aim: Aim, pending: Patch) -> Bool fails Error {
  proved require @is_inside(pending)

  @commit_for(chosen, aim, pending) catch :overlay_full | :volume_full { return false }
  true
}

fn Filter.commit_for(edit self, chosen: [Route], aim: Aim, pending: Patch) fails Error {
  proved require @is_inside(pending)
  claim if fails and @has_power() { identical(self, old self) }
  claim if fails :overlay_full | :volume_full { identical(self, old self) }
  claim if succeeds { sees_the_same((old self).seen_with(pending), @seen()) }
  claim if (old self).plan(chosen, aim, pending) returns _ {
    @has_plan_of(old self, chosen, aim, pending)
      or (fails and restarts_as(@real(), (old self).real()))
  } else {
    fails and identical(self, old self)
  }

  var plan = @plan(chosen, aim, pending)
  stray_try = if aim is :staying_small {
    @try_strays(chosen, pending, plan.moves)
  } else {
    :not_now
  }

  if stray_try is :committed { return }

  @carry_out(take plan.draft, pending)
  if stray_try is :none_to_move {
    @strays.settle(take plan.moves)
  } else {
    @strays.put_off(take plan.moves)
  }
}

// What came of trying to commit the chosen paths along with the strays that they free. Only the
// first has changed anything.
type StrayTry = committed | none_to_move | not_now

fn Filter.try_strays(edit self, chosen: [Route], pending: Patch, moves: Moves) -> StrayTry
    fails Error {
  require @has_power()
  proved require @is_inside(pending)

  // Moving strays can take room, and the session may have damaged them. Neither is a reason to
  // refuse the chosen paths.
  {
    var wider = @plan_with_strays(chosen, pending, moves) else return :none_to_move
    @carry_out(take wider.draft, pending)
    @strays.settle(take wider.moves)
  } catch :overlay_full | :volume_full | :damaged(_) {
    return :not_now
  }

  :committed
}

// The sectors of the real volume that a commit has to change, and what that does to its places.
data Plan { draft: Patch, moves: Moves }

fn Filter.plan(self, included: [Route], aim: Aim, pending: Patch) -> Plan fails Error {
  claim if succeeds { @has_power() }

  // It's just what `plan_commit` made of the real volume, so that function's claims are true of it.
  claim before plan_commit(start) { identical(start, @real()) }
  claim if succeeds {
    any plan_commit(finished) returned _ { identical(finished.draft, result.draft) }
  }

  @check_power()
  session = Session.new(@layout, @overlay, aim, pending)
  var real = @real_view(), moves = Moves {}
  _ = plan_commit(edit real, session, included, edit moves)
  Plan { draft: take real.draft, moves }
}

// Plans the chosen paths again, along with the strays that their moves free, and those that these
// free in turn. It takes only strays that are unchanged, so committing them just moves them.
// Returns none if there aren't any.
fn Filter.plan_with_strays(self, chosen: [Route], pending: Patch, moves: Moves) -> Plan?
    fails Error {
  claim before Filter.plan(_, planned) {
    every route in planned {
      chosen.has(route) or any unchanged_among returned listed { listed.has(route) }
    }
  }

  var movable = @strays.movable_with(moves)
  if movable.is_empty() { return none }

  session = Session.new(@layout, @overlay, pending: pending)
  var included = copy chosen, tried = Set.of(chosen), wider: Plan? = none
  loop {
    invariant every route in included {
      chosen.has(route) or any unchanged_among returned listed { listed.has(route) }
    }

    untried = movable.filter(route => tried.add(route))
    unchanged = unchanged_among(@real_view(), session, untried)
    if unchanged.is_empty() { return wider }

    included += unchanged
    plan = @plan(included, :staying_small, pending)
    movable = @strays.movable_with(plan.moves)
    wider = plan
  }
}

fn Filter.changes(self, path: Str, comparison: Comparison) -> List<Route> fails Error {
  session = @session()
  find_changes(@real_view(), session, Route.parse(path), comparison)
}

// Returns what would have changed at or below these routes, once the writes were made.
fn Filter.changes_after(self, writes: Patch, routes: [Route], comparison: Comparison) -> List<Route>
    fails Error {
  claim if succeeds {
    every each in result {
      any route in routes { is_in_tree(each.path, route.path) }
    }
  }

  session = Session.new(@layout, @overlay, pending: writes)
  var changed = List<Route>()
  for route in routes {
    // A name that's on neither side needs no commit.
    changed += find_changes(@real_view(), session, route, comparison) catch :missing(_) { continue }
  }

  changed
}
