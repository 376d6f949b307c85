// Puts book covers on shared printing sheets, and splits each run's cost among its titles. This is
// all that another project can import.
pub module

import ./src/orders
import ./src/planner
import ./src/plans
import ./src/runs

pub type Money = orders.Money
pub type Price = orders.Price
pub type Count = orders.Count
pub type Positive = orders.Positive
pub type DaysEarly = orders.DaysEarly
pub type Name = orders.Name

pub type Order = orders.Order
pub type Setup = orders.Setup
pub type Paper = orders.Paper
pub type Job = orders.Job
pub type Problem = orders.Problem

pub type Plan = plans.Plan
pub type Postponed = plans.Postponed
pub type Reason = plans.Reason

pub type Run = runs.Run
pub type Title = runs.Title
pub type Refusal = runs.Refusal

// Groups the order's jobs into runs, and postpones the least urgent where a paper runs out.
pub fn plan(order: Order) -> Plan fails Problem {
  claim same as planner.plan

  planner.plan(order)
}
