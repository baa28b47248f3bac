// The drills: a guided first storm, and some incidents to get out of alone.
import ./settings { Change }
import ./shop { Service }

// `focus` is the service that's selected at the start.
pub table Drill | label: Str                | focus: Service {
  first_storm   | "1. Your first storm"     | :product_db
  flaky         | "2. A flaky database"     | :product_db
  hair_trigger  | "3. Hair trigger"         | :checkout
  too_patient   | "4. Too patient"          | :storefront
  lost_database | "5. Save the carts"       | :product_db
  spend_wisely  | "6. Spend retries wisely" | :product_db
  free_play     | "Free play"               | :product_db
}

pub type Goal =
  | database_slowed
  | failure_opened_in_outage
  | database_repaired
  | served(percent: Int, seconds: Int)

// What a step's button does. A reset puts every setting back to its default.
pub type Move = answer | reset_and_answer | open_failure

// `answer` is one way to reach the goal, and `button` is the label of the button that makes the
// move. If there's a hint, that's offered first.
pub data Step {
  title: Text,
  text: Text,
  goal: Goal? = none,
  hint: Text? = none,
  button: Text = "Do it for me",
  move: Move = :answer,
  answer: List<Change> = [],
}

// What has already gone wrong when the drill begins.
pub table trouble(drill: Drill) -> List<Change> {
  :flaky                     => [:policy(:everywhere, :retries(0)), :errors(:product_db, 30)]
  :hair_trigger              => [:policy(:only(:checkout), :timeout(100))]
  :too_patient               => [:policy(:everywhere, :timeout(3000)), :slowdown(:suggestions, 20)]
  :lost_database             => [:slowdown(:product_db, 20)]
  :spend_wisely              => [:traffic(60), :errors(:storefront, 30), :slowdown(:product_db, 5)]
  :first_storm or :free_play => []
}

// The part of that which has been put right again by then.
pub table repairs(drill: Drill) -> List<Change> {
  :spend_wisely => [:slowdown(:product_db, 1)]
  else          => []
}

// The last step of each has no goal.
pub table steps(drill: Drill) -> List<Step> {
  :first_storm   => first_storm
  :flaky         => flaky
  :hair_trigger  => hair_trigger
  :too_patient   => too_patient
  :lost_database => lost_database
  :spend_wisely  => spend_wisely
  :free_play     => free_play
}

const first_storm: List<Step> = [
  Step {
    title: "You're on call, and all is quiet",
    text: "Each dot is one call. A service waits 500 ms for an answer, and retries twice if it gets none. That sounds careful. See what one slow database does to it.",
    goal: :database_slowed,
    button: "Slow the Product DB",
    answer: [:slowdown(:product_db, 5)],
  },
  Step {
    title: "Watch the retries multiply",
    text: "Three layers each try three times, so one request becomes 3, then 9, then 27 calls. When the console says Outage, open a failed request and count them.",
    goal: :failure_opened_in_outage,
    button: "Open a failed request",
    move: :open_failure,
  },
  Step {
    title: "Many services fail, but one is the cause",
    text: "Even Add to cart fails, and it never touches that database: the Gateway's workers are all stuck waiting. The console has traced it for you, so fix the cause.",
    goal: :database_repaired,
    button: "Repair the Product DB",
    answer: [:slowdown(:product_db, 1)],
  },
  Step {
    title: "The database is fast again. Is the shop back?",
    text: "A storm can outlive its cause. Calls time out in the long queue, and their retries keep the queue long. Tune the calls to break that loop.",
    goal: :served(95, 5),
    hint: "The database needs a moment's peace. Turn on circuit breakers, or stop retrying.",
    answer: [:policy(:everywhere, :breaker(true))],
  },
  Step {
    title: "You stopped your first retry storm",
    text: "Slow the database again to see how your settings hold up, or take the next incident alone.",
  },
]

// This stands in for the first storm's second step, while its outage is overdue.
pub const no_outage = Step {
  title: "No outage has come",
  text: "The shop has gone 20 seconds without one. The button puts the customers, faults and tuning back as they were when the drill began, and slows the Product DB 5×.",
  goal: :failure_opened_in_outage,
  button: "Bring on an outage",
  move: :reset_and_answer,
  answer: [:slowdown(:product_db, 5)],
}

const flaky: List<Step> = [
  Step {
    title: "After the storm, someone banned retries",
    text: "Now the Product DB gets three calls in ten wrong, at random, and customers see every error. It can't be repaired tonight.",
    goal: :served(95, 10),
    hint: "The database has room to spare. Allow three retries, on only the calls to it.",
    answer: [:policy(:only(:product_db), :retries(3))],
  },
  Step {
    title: "Solved. Retries are for faults like this one",
    text: "They hide random errors cheaply when a service has room to spare. Keep them in one layer, next to the fault, and they can't multiply each other.",
  },
]

const hair_trigger: List<Step> = [
  Step {
    title: "Nothing is broken, and yet customers are failing",
    text: "A colleague read that it's good to fail fast, changed one setting and went home. Find out what the console blames.",
    goal: :served(95, 10),
    hint: "A healthy checkout takes about 165 ms. Give calls to it a timeout of 500 ms.",
    answer: [:policy(:only(:checkout), :timeout(500))],
  },
  Step {
    title: "Solved. A timeout has to fit a healthy call",
    text: "One that's too short throws away good work just before it's done, and then orders it again.",
  },
]

const too_patient: List<Step> = [
  Step {
    title: "A nice-to-have has taken down the shop",
    text: "Suggestions is crawling, and can't be repaired tonight. The Storefront can show an item without it, but every timeout is a generous 3 s.",
    goal: :served(95, 10),
    hint: "Stop waiting for it. Give only Suggestions a timeout of 100 ms, and no retries.",
    answer: [
      :policy(:only(:suggestions), :timeout(100)),
      :policy(:only(:suggestions), :retries(0)),
    ],
  },
  Step {
    title: "Solved. Waiting isn't free",
    text: "A slow call ties up a worker in every service above it. Give up quickly on whatever you can do without.",
  },
]

const lost_database: List<Step> = [
  Step {
    title: "The Product DB is lost for the night",
    text: "Four in five requests need it. The rest only add to a cart, and they're going down with the others. Save them.",
    goal: :served(10, 10),
    hint: "Free the Gateway's workers. With circuit breakers, hopeless calls fail at once.",
    answer: [:policy(:everywhere, :breaker(true))],
  },
  Step {
    title: "Solved. Failing fast contains the damage",
    text: "No setting can serve a request without its database. But when hopeless calls end quickly, the rest of the shop keeps working.",
  },
]

const spend_wisely: List<Step> = [
  Step {
    title: "The database was repaired, but the storm goes on",
    text: "The Product DB was slow for five seconds, and retries have swamped it ever since. But the Storefront gets three calls in ten wrong, and needs its retries. You can change only the retry budgets.",
    goal: :served(95, 10),
    hint: "Each first try earns a share of a retry. Give every service a retry budget of 50%.",
    answer: [:policy(:everywhere, :budget(50))],
  },
  Step {
    title: "Solved. A budget pays for errors, but not for a storm",
    text: "It ties retries to first tries, so they can't multiply. But too small a budget lets errors through: try 10%, and the Storefront runs out of the retries that hid them.",
  },
]

const free_play: List<Step> = [
  Step {
    title: "The shop is yours to break",
    text: "Pick any service on the map. Try two faults at once, or find the smallest slowdown that starts a storm.",
  },
]
