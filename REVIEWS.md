# Reviews

## 2027-01-08, at 95995a8

### Bugs

**1. The console says that time goes on ordinary work when nearly all of it goes on a slowdown.**

- Input: in free play, pick Checkout, choose "Only Checkout" and set its timeout to 150 ms. Then slow
  it 20×, and wait 10 s.
- Right answer: evidence that's true of the calls. Checkout's own work now takes about 300 ms, up
  from 15, and the trees show each try spending its whole 150 ms on that. README.md lets the timeout
  be named here, but because it's shorter than a healthy call, and not because of ordinary work.
- What it did: for all 30 s that I watched, the only cause was "Checkout timeout", with "Callers give
  up although most of the time goes on ordinary work." That's just what it said before the slowdown,
  though the share of checkouts that are served fell from about 75% to 0%.

### For the owner to decide

README.md allows each of these, and each could teach her the wrong thing.

- **A tight timeout hides a slow service.** In bug 1, the map calls the slowed Checkout a symptom.
  Or turn breakers on and set every timeout to 200 ms, at which customers are still served. Slow
  Checkout 4×: most checkouts fail, and for 30 s only "Checkout timeout" was named. Yet README.md
  also says that a service whose own slowness keeps failing requests is named. Should both be?
- **A sound database with room to spare can be named.** With no fault, give every service a 30%
  budget, and only Catalog a timeout of 50 ms. "Product DB" was a cause, below "Catalog timeout", in
  16 of 40 seconds, since short waits in its queue count against it.
- **A repaired service can stay named for 24 s.** Set 80 customers, 3 retries, backoff, 20% budgets,
  breakers that rest 10 s, and "Checkouts first". Slow the Product DB 20× for 30 s, and repair it. It's
  still the only cause, with "The calls that failed lost most of their time to it."

### What I tried, and found nothing in

- The figures and causes in the ticket's cases 2, 4, 5 and 6, from 100 starting times. One run of
  case 5 served 11% of checkouts, where the ticket says under 10%, which I put down to chance. Each
  drill's answer from 60 starting times, with "Checkouts first" off and, where it's allowed, on.
- 6,000 random shops with one or two faults and a repair, and 3,000 sessions of 40 changes, which
  flip the switch at any millisecond. None panicked or named a caller that had no fault, and each
  session emptied once its customers stopped coming. 1,500 shops with breakers all recovered from a
  repair. These and the cases above ran the simulation's code natively, outside the page.
- The proved rules on who gets a worker and on resting breakers, checked every millisecond in 16 busy
  shops. On the page, that the totals add up and that the map and console count the same symptoms.
- In Chromium: trees of calls that gave way, paging by keys and by pointer, changing the drill on a
  late page, and touch on a phone. At 1280×720 with three switches on for only one service, the
  controls' panel overflows by 9 px, but every control can be seen.

## 2027-01-08, a second review, at 9a30785

The code is the same as above, so that review's bug still stands. I saw each finding below in
Chromium, on the page that `stet release` builds.

### Bugs

**1. "Do it for me" doesn't solve the second drill if she has tried something else first.**

- Input: in drill 2, turn on "Circuit breaker", as drill 1 has just taught her. Press "Give me a
  hint", and then "Do it for me".
- Right answer: the goal is reached, or the coach says what's in the way. This button is the last
  help that she's offered.
- What it did: about 25% of customers were served for the two minutes that I watched, against a goal
  of 95%, and 75% if she touches nothing. The coach kept the same hint and button, and a second press
  changed nothing. With "Back off" in place of the breaker, it stayed unsolved at 92%.
- Run natively for five minutes from ten starting times, it also never solved drill 2 after 10%
  budgets, or drills 1 to 4 after timeouts of 100 ms for all services.

**2. The console says that calls lost their time to a service that cost them none.**

- Input: in free play, turn breakers on with a rest of 10 s, and give the Product DB 100% errors.
- Right answer: evidence that's true of the calls. The database isn't slow, and the calls are stopped
  by breakers that its errors opened. A typical tree has three tries that say "Breaker open, 0 ms",
  and no call to the database.
- What it did: it rightly named the Product DB, but in 39 of 60 seconds its only evidence was "The
  calls that failed lost most of their time to it." That sends her looking for slowness. With the
  usual rest of 3 s and the errors at the Orders DB, it said so in 10 of 120 seconds.

**3. The console says "Its breaker stops 0 calls a second."**

- Input: in drill 2, turn breakers on. Or in drill 5, turn on breakers and 10% budgets.
- Right answer: "under 1 call", as the line on a budget's refusals has it. The breaker did stop a call.
- What it did: it gave that sentence as evidence in 36 of 60 seconds in drill 2, and 46 in drill 5.

**4. On a narrow phone, a tree's words are drawn over each other.**

- Input: on a touch screen 360 px wide, which the tests use as a phone's width, press "Slow the
  Product DB" and then "Open a failed request".
- Right answer: each row can be read, since the coach asks her to count the tries.
- What it did: "Queue full" covers the number in "Product DB try 2" and "try 3". They overlap by 9 px,
  and by 40 px at a width of 320. At 375 these rows fit.

### For the owner to decide

README.md allows each of these.

- **With few customers, the first drill waits for an outage that doesn't come.** Set 15 customers, and
  press "Slow the Product DB". Two minutes later the console still says "All is well", and the coach's
  only button is disabled. Nothing tells her to add customers or slow it more.
- **Symptoms can come "from" something that isn't listed as a cause.** With no fault, set 120
  customers and timeouts of 200 ms, and drop abandoned calls. "Product DB" comes and goes as a cause,
  beside the storm there. In 17 of 120 seconds it wasn't one, though a symptom said "from Product DB".
- **A storm's evidence can argue against it.** For a few seconds after drill 1's own answer, the storm
  is still named while the database is nearly idle: "It gets 0 calls a second, and can handle 105."

### What I tried, and found nothing in

- 20,000 random shops with up to three faults, run natively and read for 30 s from 45 s after their
  last change. None panicked, served under 80% with no cause, blamed slowness that had been repaired,
  or named a sound caller, a timeout of 500 ms or more, a storm with retries off, or a storm at a
  faulty service.
- Drills 2 to 6 left alone for 30 minutes, natively. None solved itself, or changed its causes.
- The page for 23 minutes of the shop's clock at 4×, with 120 customers, 4 retries and timeouts of
  100 ms, and a tree open for half of that. It stayed at 15 to 22 MB, and over 40 frames a second.
- A tree of 161 calls, scrolled from end to end on a laptop and a phone, and folded by the keys. A
  double click on a request. 160 taps on a list that was changing, half of them with the processor
  slowed 4×: each opened the request under the finger.
