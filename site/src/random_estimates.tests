// The rules need no browser, so these try far more plans than random_plans.tests can.
import ./rules/estimate { estimate_for }
import ./rules/plan { Plan }
import ./rules/questions
import ./rules/way { Way }
import ./slow_check {
  SlowWay, best_at, included_product_questions, random_plan_with_products, ways_at, with_embalming,
}

const plan_count = 1500

fn as_slow_way(way: Way) -> SlowWay {
  SlowWay {
    name: way.package?.name else "Everything separately",
    refusals: way.refusals(),
    total: way.total(),
    gaps: way.gaps().map(gap => gap.label()),
  }
}

test "every way of buying comes to what the slow check works out" {
  set_time_limit(5m)
  for seed in 0..plan_count {
    plan = random_plan_with_products(seed)
    expect_slow_check_agrees(plan)
    expect_slow_check_agrees(with_embalming(plan, seed))
  }
}

fn expect_slow_check_agrees(plan: Plan) {
  for home in plan.homes {
    estimate = estimate_for(plan, home)
    expect estimate.ways().map(as_slow_way) == ways_at(plan, home)
    expect as_slow_way(estimate.chosen) == best_at(plan, home)
  }
}

test "whichever model is then picked, the slow check's total and saving bear out the estimate" {
  set_time_limit(5m)
  var has_saved_more = false
  for seed in 0..plan_count {
    plan = random_plan_with_products(seed)
    for home in plan.homes {
      estimate = estimate_for(plan, home)
      for product, catalog in home.catalogs {
        if catalog.picked_id is not none { continue }
        for model in catalog.models {
          var picked = copy home
          picked.catalogs[product].picked_id = model.id
          expect best_at(plan, picked).total >= estimate.total()

          promised = estimate.saving() else continue
          ways = ways_at(plan, picked)
          same_way = ways.first_where(way => way.name == as_slow_way(estimate.chosen).name)
          saved = ways[0].total - (same_way?.total else panic("a pick removes no way"))
          expect if estimate.is_saving_exact() { saved == promised } else { saved >= promised }
          if saved > promised { has_saved_more = true }
        }
      }
    }
  }

  expect has_saved_more
}

test "a home is asked which model its package includes just when the slow check says so" {
  set_time_limit(5m)
  var counts = Set<Int>()
  for seed in 0..plan_count {
    plan = random_plan_with_products(seed)
    for home in plan.homes {
      asked =
        questions.to_confirm(estimate_for(plan, home)).filter(text => text.starts_with("Which"))
      expect asked == included_product_questions(plan, home)
      counts.add(asked.size)
    }
  }

  expect counts.has(0) and counts.has(1) and counts.has(2)
}
