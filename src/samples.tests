// Playtests, and their plans, that are tested both on a State and through the server.

// Build 2 is current, and borrows from build 1. Rock is unchanged, water has changed and fire is
// gone.
pub const borrowing_playtest: List<Text> = [
  "SCREEN hub 100000",
  "ENTER 1 pc a 1 hub",
  "USE 1 pc a hub rock - 10000 vs=30000",
  "USE 1 pc a hub water fog=1 20000 old=5000",
  "USE 1 pc a hub fire - 7000 -",
  "ENTER 1 pc b 1 hub",
  "USE 1 pc b hub rock - 12000 vs=31000",
  "SHADER 1 rock r1",
  "SHADER 1 water w1",
  "SHADER 1 fire f1",
  "BUILD 2",
  "BORROW 2 1",
  "SHADER 2 rock r1",
  "SHADER 2 water w2",
]

// The hub's plan, after `borrowing_playtest`.
pub const borrowed_plan = """
  OK 5
  list build=2 allowance=100000 time=43000 stutter_before=43000 stutter_after=0
  borrowed 1 unchanged=1 changed=1 gone=1
  level hub chance=100.00% sessions=2
  prepare rock - time=43000 chance=100.00% level=hub merged=1
  stutter water fog=1 time=0 chance=50.00% level=hub merged=1 untimed=1
  """

// Hero is only met in the hub, and the cave's screen has room for moss and lava.
pub const hero_playtest: List<Text> = [
  "BUILD 1",
  "SCREEN hub 100000",
  "SCREEN cave 60000",
  "ENTER 1 pc a 1 hub",
  "USE 1 pc a hub hero skin=1 10000 vs=20000",
  "USE 1 pc a hub hero skin=0 5000 vs=0",
  "ENTER 1 pc a 2 cave",
  "USE 1 pc a cave moss - 15000 vs=0",
  "USE 1 pc a cave lava - 22000 -",
  "ENTER 1 pc b 1 cave",
  "USE 1 pc b cave moss - 15000 vs=20000",
]

// The cave's plan, after `hero_playtest` and PIN cave hero.
pub const pinned_plan = """
  OK 6
  list build=1 allowance=60000 time=50000 stutter_before=46000 stutter_after=11000
  level cave chance=100.00% sessions=2
  prepare hero skin=0 time=25000 chance=0.00% level=cave merged=1 pinned=yes
  prepare hero skin=1 time=10000 chance=0.00% level=cave merged=1 pinned=yes
  prepare moss - time=15000 chance=100.00% level=cave merged=1
  stutter lava - time=22000 chance=50.00% level=cave merged=1
  """
