import calls { Edit }
import tasks
import test_tabs { css }
import server/scenarios
import ../share/terms { Terms }
import ./account
import ./counts
import ./main { play }
import ./pools
import ./preview { Outcome, Winner }
import ./reports
import ./helpers/samples { march, steelhead }
import ./helpers/scenes { Creek, creek }
import ./helpers/server { crash_and_restart, moving, set_clock }
import ./helpers/sheets { daily_ones, march_sheet, six_mistakes, with_dittos }
import ./helpers/weir { Weir, march_sheet_counts, weir, weir_on_march_1 }

const undecided = Outcome { phase: :open, target_day: none, winner: none, picks_set_aside: 0 }

fn won_on_march_5(name: Text?, picks_set_aside: Int = 0) -> Outcome {
  winner = name.map(it => Winner { name: it, points: 100 })
  Outcome { phase: :decided, target_day: march(5), winner, picks_set_aside }
}

test "a preview says what a sheet would do to each pool, and saves nothing" with scenarios {
  play(() => {
    scene = weir()
    shown = scene.preview(march_sheet)
    expect shown.ignored_columns == ["Notes"] and shown.skipped_count == 1
    expect shown.pools.map(it => (it.title, it.target, it.new_days, it.same_days, it.total)) == [
      ("Coho 2027", 1000, 4, 0, 1000), ("Coho 2027", 2000, 4, 0, 1000),
      ("Pink 2027", 1000, 3, 0, 1240),
    ]
    expect shown.pools.all(it => it.before == undecided and it.differences == [])
    expect shown.pools.map(it => it.after)
      == [won_on_march_5("ann"), undecided, won_on_march_5(none)]
    expect scene.counts() == [[], [], []]
  })
}

test "a sheet with mistakes has no preview" with scenarios {
  play(() => {
    expect weir().tess.send(Server.imports.review(six_mistakes, false)) is :refused(mistakes, 6)
      and mistakes.map(it => it.line) == [3, 4, 4, 5, 6, 7]
  })
}

test "a sheet is saved in each pool that takes it, and then has nothing more to save"
    with scenarios {
  play(() => {
    scene = weir()
    scene.save(march_sheet)
    expect scene.counts() == march_sheet_counts
    expect scene.preview(march_sheet).pools.map(it => (it.new_days, it.same_days))
      == [(0, 4), (0, 4), (0, 3)]
    scene.save(march_sheet, should_replace: true)
    expect scene.entries() == 11
  })
}

test "a move is set aside in the preview just as it is once the sheet is saved" with scenarios {
  (moved_on, winner, set_aside) = each((5, "ann", 1), (4, "bo", 0))
  play(() => {
    scene = weir_on_march_1()
    set_clock(moved_on, 12h)
    scene.ann.send(moving(scene.coho, 4, 20))
    set_clock(9, 12h)
    expect scene.preview(march_sheet).pools[0].after == won_on_march_5(winner, set_aside)
    scene.save(march_sheet)
    saved = scene.ann.send(Server.reports.pool(scene.coho))
    expect saved.winner?.name == winner and saved.winner?.points == 100
    expect saved.picks_set_aside == set_aside
  })
}

test "a figure has to wait for its day at each station that would take it" with scenarios {
  play(() => {
    (scene, text) = (weir_on_march_1("America/Anchorage"), "Date,Coho,Pink\n2027-03-09,5,5")
    set_clock(9, 8h + 59m)
    expect scene.tess.send(Server.imports.review(text, false)) is :refused([mistake], 1)
      and (mistake.line, mistake.column) == (2, "Pink")
    coho_alone = Seen.of(scene.preview("Date,Coho\n2027-03-09,5"))
    expect scene.tess.send(Server.imports.save(text, false, coho_alone)) fails e
      and e.message == out_of_date
    expect scene.counts() == [[], [], []]

    set_clock(9, 9h)
    scene.save(text)
    expect scene.counts() == [[(9, 5)], [(9, 5)], [(9, 5)]]
  })
}

test "a player is refused both a preview and a save" with scenarios {
  play(() => {
    scene = weir()
    expect scene.ann.send(Server.imports.review(march_sheet, false)) fails e
      and e.kind is :forbidden
    expect scene.ann.send(scene.saving(march_sheet)) fails e and e.kind is :forbidden
  })
}

test "a sheet that spans two seasons fills both, and the later one shows the earlier run"
    with test_tabs, scenarios {
  play(() => {
    scene = weir()
    ids = [2025, 2026].map(year => scene.admin.send(Server.pools.open(Terms {
      ..steelhead(),
      first_day: Date { year, month: 12, day: 1 },
      last_day: Date { year: year + 1, month: 2, day: 28 },
    })))

    text = daily_ones("Steelhead", Date { year: 2025, month: 12, day: 1 }, 455)
    shown = scene.preview(text)
    expect shown.pools.map(it => (it.title, it.new_days))
      == [("Steelhead 2025", 90), ("Steelhead 2026", 90)]
    expect shown.skipped_count == 275

    scene.save(text)
    earlier = scene.ann.send(Server.reports.earlier_run(ids[1]))
    expect earlier?.season == 2025 and earlier?.counts.size == 90
    line = scene.ann.open_tab("/pools/{ids[1]}").attribute(css(".earlier"), "points")
    expect line.map(points => points.split(' ').list().size) == 90
  })
}

test "ditto marks in a sheet's notes don't change who wins" with scenarios {
  play(() => {
    Creek { id, admin, .. } = creek()
    :ready(shown) =
      admin.send(Server.imports.review(with_dittos, false)) else panic("the sheet has mistakes")
    expect shown.pools.map(it => (it.new_days, it.total)) == [(4, 1000)]

    admin.send(Server.imports.save(with_dittos, false, Seen.of(shown)))
    saved = admin.send(Server.reports.pool(id))
    expect saved.target_day == march(3) and saved.winner?.name == "ann"
    expect saved.winner?.points == 100
  })
}

// ## A preview that's out of date

type Meanwhile =
  | count_in_pink
  | call_off
  | late_move
  | rename_winner
  | open_coho
  | lengthen_season
  | lower_target
  | count_in_chum
  | rename_loser
  | raise_unwon_prize

fn Weir.change(self, meanwhile: Meanwhile) {
  coho = Terms { ..steelhead(), species: "Coho", target: 2000 }
  revised = match meanwhile {
    :lengthen_season => Terms { ..coho, first_day: Date { year: 2027, month: 2, day: 28 } }
    :lower_target => Terms { ..coho, target: 1999 }
    else => Terms { ..coho, prize: 500 }
  }

  match meanwhile {
    :count_in_pink => @admin.send(Server.counts.enter(@pink, march(2), 5))
    :call_off => @admin.send(Server.pools.call_off(@big_coho))
    :late_move => @bo.send(moving(@coho, 6, 20))
    :rename_winner => _ = @ann.send(Server.account.rename(Edit.of("ann", "Annie")))
    :rename_loser => _ = @bo.send(Server.account.rename(Edit.of("bo", "Bob")))
    :open_coho => _ = @admin.send(Server.pools.open(coho))
    :count_in_chum => {
      chum = @admin.send(Server.pools.open(Terms { ..coho, species: "Chum" }))
      @admin.send(Server.counts.enter(chum, march(2), 5))
    }
    :lengthen_season | :lower_target | :raise_unwon_prize =>
      _ = @admin.send(Server.pools.update(@big_coho, Edit.of(coho, revised)))
  }
}

test "a save is stopped by just the changes that would show in its preview" with scenarios {
  meanwhile = Meanwhile.all[each(0..10)]
  play(() => {
    scene = weir()
    call = scene.saving(march_sheet)
    scene.change(meanwhile)
    if meanwhile is :count_in_chum | :rename_loser | :raise_unwon_prize {
      scene.tess.send(call)
      expect scene.counts() == march_sheet_counts
    } else {
      counts = scene.counts()
      expect scene.tess.send(call) fails e and e.message == out_of_date
      expect scene.counts() == counts
    }
  })
}

test "a save can't replace counts that its preview said would stay" with scenarios {
  play(() => {
    (scene, text) = (weir(), "Date,Pink\n2027-03-01,40\n2027-03-03,0")
    scene.save(march_sheet)
    expect scene.tess.send(Server.imports.save(text, true, Seen.of(scene.preview(text)))) fails e
      and e.message == out_of_date
    expect scene.counts() == march_sheet_counts
  })
}

// ## Races and crashes

test "when two people save a sheet at once, it's saved once, and nobody sees part of it"
    with scenarios {
  set_time_limit(2m)
  play(() => {
    simulate(only: [], () => {
      scene = weir()
      (call, savers) = (scene.saving(march_sheet), [scene.tess, scene.admin])
      statuses = tasks.map_index(3, i => {
        if i < 2 { return savers[i].post_call(call).status() }
        counts_seen = scene.ann.send(Server.reports.all_pools()).sum(pool => pool.counts.size)
        expect counts_seen is 0 | 11
        0
      })

      expect statuses.count(it => it == 200) == 1
      expect scene.counts() == march_sheet_counts and scene.entries() == 11
    })
  })
}

test "a crash leaves all of a sheet or none, and sending it again saves it once" with scenarios {
  set_time_limit(2m)
  play(() => {
    scene = weir()
    (call, same_call) =
      (scene.saving(march_sheet), scene.tess.with_header("idempotency-key", "sheet"))
    _ = simulate(() => same_call.post_call(call))
    expect scene.counts() == [[], [], []] or scene.counts() == march_sheet_counts
    same_call.send(call)
    crash_and_restart()
    expect scene.counts() == march_sheet_counts and scene.entries() == 11
  })
}
