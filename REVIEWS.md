# Reviews

## 2027-01-08, at 95995a8

### Bugs

**1. The console says that time goes on ordinary work when nearly all of it goes on a slowdown.**

- Input: in free play, pick Checkout, choose "Only Checkout" and set its timeout to 150 ms. Then slow
  it 20×, and wait 10 s.
- Right answer: evidence that's true of the calls. Checkout's own work now takes about 300 ms, up
  from 15, and the trees show each try spending its whole 150 ms on that. README.md lets the timeout
  be named here, but because it's shorter than a healthy call, and not because of ordinary work.
- What it did: for all 30 s that I watched, the only cause was "Checkout timeout", with "Callers give
  up although most of the time goes on ordinary work." That's just what it said before the slowdown,
  though the share of checkouts that are served fell from about 75% to 0%.

### For the owner to decide

README.md allows each of these, and each could teach her the wrong thing.

- **A tight timeout hides a slow service.** In bug 1, the map calls the slowed Checkout a symptom.
  Or turn breakers on and set every timeout to 200 ms, at which customers are still served. Slow
  Checkout 4×: most checkouts fail, and for 30 s only "Checkout timeout" was named. Yet README.md
  also says that a service whose own slowness keeps failing requests is named. Should both be?
- **A sound database with room to spare can be named.** With no fault, give every service a 30%
  budget, and only Catalog a timeout of 50 ms. "Product DB" was a cause, below "Catalog timeout", in
  16 of 40 seconds, since short waits in its queue count against it.
- **A repaired service can stay named for 24 s.** Set 80 customers, 3 retries, backoff, 20% budgets,
  breakers that rest 10 s, and "Checkouts first". Slow the Product DB 20× for 30 s, and repair it. It's
  still the only cause, with "The calls that failed lost most of their time to it."

### What I tried, and found nothing in

- The figures and causes in the ticket's cases 2, 4, 5 and 6, from 100 starting times. One run of
  case 5 served 11% of checkouts, where the ticket says under 10%, which I put down to chance. Each
  drill's answer from 60 starting times, with "Checkouts first" off and, where it's allowed, on.
- 6,000 random shops with one or two faults and a repair, and 3,000 sessions of 40 changes, which
  flip the switch at any millisecond. None panicked or named a caller that had no fault, and each
  session emptied once its customers stopped coming. 1,500 shops with breakers all recovered from a
  repair. These and the cases above ran the simulation's code natively, outside the page.
- The proved rules on who gets a worker and on resting breakers, checked every millisecond in 16 busy
  shops. On the page, that the totals add up and that the map and console count the same symptoms.
- In Chromium: trees of calls that gave way, paging by keys and by pointer, changing the drill on a
  late page, and touch on a phone. At 1280×720 with three switches on for only one service, the
  controls' panel overflows by 9 px, but every control can be seen.
