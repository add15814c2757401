// The calls that commit, and how a plan is written to the disk.

part of filter

// Returns the paths at or below this one that a restart would change, sorted.
pub fn Filter.uncommitted(self, path: Str) -> List<Text> fails Error {
  claim if succeeds {
    @changes(path, :by_contents) returns routes
      and result.size == routes.size
      and every i, route in routes { result[i] == route.path }
  }

  var listed = List<Text>()
  for route in take @changes(path, :by_contents) { listed.push(route.into_path()) }
  listed
}

// Makes the real volume agree with the session about one path: a file's contents, a folder without
// its contents, or the removal of either. Any folder that the path needs is created, empty.
pub fn Filter.commit(edit self, path: Str) fails Error {
  claim before Filter.commit_all(start, chosen) { identical(start, old self) and chosen == [path] }
  claim if succeeds {
    any Filter.commit_all(left) returned _ { identical(left, self) }
  }

  claim if fails and @has_power() { identical(self, old self) }

  @commit_all([path])
}

// Commits several paths as one change. To commit a committed file's rename, give both the old path
// and the new. A folder's also needs the paths inside it, which `commit_tree` finds.
pub fn Filter.commit_all(edit self, chosen: [Text]) fails Error {
  // A commit that's refused changes nothing.
  claim if fails and @has_power() { identical(self, old self) }
  claim if succeeds { sees_the_same((old self).seen(), @seen()) }
  claim @has_all_or_none(old self, :paths(chosen), Map(), succeeds)

  @commit_first_fit(:paths(chosen))
}

// Makes the real volume agree with the session at and below a path, as one change. The whole
// volume's path is "" or "/". What was replaced by an equal file or folder leaves the overlay too.
pub fn Filter.commit_tree(edit self, path: Str) fails Error {
  claim if fails and @has_power() { identical(self, old self) }
  claim if succeeds { sees_the_same((old self).seen(), @seen()) }
  claim @has_all_or_none(old self, :tree(path), Map(), succeeds)

  @commit_first_fit(:tree(path))
}

// Makes a kept call's writes, and commits its kept routes as `commit_tree` would, as one change.
fn Filter.write_through(edit self, writes: Patch, call: Call) fails Error {
  claim if fails and @has_power() { identical(self, old self) }
  claim if succeeds { sees_the_same((old self).seen_with(writes), @seen()) }
  claim @has_all_or_none(old self, :kept_call(call), writes, succeeds)

  @check_power()
  @layout.check_inside(writes)
  @commit_first_fit(:kept_call(call), writes)
}

fn Filter.carry_out(edit self, take draft: Patch, pending: Patch) fails Error {
  require @has_power()
  proved require @is_inside(pending)
  claim if fails and @has_power() { identical(self, old self) }
  claim if fails :overlay_full | :volume_full { identical(self, old self) }
  claim if succeeds {
    @has_power() and sees_the_same((old self).seen_with(pending), @seen())
  }

  claim restarts_as(@real(), (old self).planned(old draft))
    or (fails and restarts_as(@real(), (old self).real()))

  session = Session.new(@layout, @overlay, pending: pending)
  writes = journal.safe_writes(View { ..@real_view(), draft }, session)
  in_use = Set.of(writes.map(write => write.number).filter(number => session.is_using(number)))
  prove every write in writes {
    in_use.has(write.number) == is_in_use(@seen_with(pending), write.number)
  }

  freed = @sectors_freed_by(pending)
  spec before = self
  @overlay.pass_through(writes, in_use, pending, freed)
  prove every at in 0..@layout.sector_count {
    if is_in_use(before.seen_with(pending), at) {
      @overlay.sector(at) == (pending.get(at) else before.overlay.sector(at))
    }
  }
}

spec fn Filter.planned(self, draft: Patch) -> View { View { ..@real(), draft } }

spec fn sees_the_same(before: View, after: View) -> Bool {
  every number in 0..before.layout.sector_count {
    if is_in_use(before, number) { after.at(number) == before.at(number) }
  }
}
