test "it's an outage when fewer than half of the customers are served" {
  expect Health.of(Period {}, []) == :idle
  expect Health.of(Period { outcomes: [9, 0, 0] }, []) == :well
  expect Health.of(Period { outcomes: [9, 0, 0] }, [:service(:cart)]) == :coping
  expect Health.of(Period { outcomes: [5, 3, 2] }, []) == :degraded
  expect Health.of(Period { outcomes: [4, 3, 2] }, []) == :outage
}
