# Reviews

## 2027-01-07, at 69fec3a

Tried on the built program: every site route as a stranger, a key and nobody, and the owner's as a
maintainer; removed maintainers' keys; repeats; odd names, numbers and settings; 16 callers at once,
killed in mid-write; a second copy on the same data, data behind a link, and a file cut short; 100
features of 8 modes with 1,000 servers; paging; and strays, trials and pools in real time. On 150
random sites, no reply broke an essential mark or a need, or dimmed a feature that the relief didn't
need. Without needs, the worst loss was 12% over the least. Nothing was lost or leaked, and nothing
panicked. Bug 3 and question 1 were played on the tests' simulated clock.

Below, times are in seconds, servers check in every 15 and report the revision that they were last
given, and settings are the defaults. Unless it says otherwise, the site is the ticket's, the load is
40, *slow* is 1200 ms and other readings are 100 ms.

### Bugs
1. **If the guesses add up to well over 100%, a nearly idle server gets nothing back for an hour.**
   - Input: recipes (cost 40, essential), search, photos and comments (50 each). A lone server has
     load 200 at 0 and 15, and loses photos and comments. It has load 75 at 30, and 30 from then on.
     `GET /costs` now has those two at 40.63 each.
   - Right: photos back at 150. NOTES.md allows such guesses, and says that the server is then "taken
     to have as much work left as its running features are thought to cost". That's 90, so the load
     expected with photos is 30 × 130.63 / 90, or 44, which fits. By the measured drop it's 55.
   - Got: nothing back until 3630, with no overload and no reversal. It's the same at load 15 with
     all four guessed at 60.
2. **In a pool, relief for a slow server can come later than the price that README.md gives.**
   - Input: `slow_readings` 3, with a and b in one pool. a has load 100 at 0, and 70 at 15 and 30.
     b checks in a second after a, from 16, and is slow from 121 on.
   - Right: search off at 151. With `slow_readings` at 1 it goes at 121, and README.md and the ticket
     both put the price at two check-ins, or 30 seconds.
   - Got: at 135 a's check-in restores comments, so b is given more work while it's slow. At 151 b
     only gets back the modes that it was already slow under, and comments gets a wait of 300 for an
     overload that began before it came back. Search goes at 181, at twice the price.
3. **If the clock is set back in a trial, later strays hold that trial up until it has caught up.**
   - Input: `slow_readings` 3, with a, b and c in one pool. a has load 140 at 0, all have 70 at 15 and
     30, and then 20. Search is restored at 135. After 150 each is slow twice and then quick, in turn,
     so that there's always a stray. At 180 the clock is set back an hour.
   - Right: comments back within a few minutes, as it is at 285 if the clock is left alone. NOTES.md
     says that only strays which go back to the trial's own time hold it up, and the other timers
     don't wait for the clock.
   - Got: comments stays off until 3885.

### For the owner to decide
Each of these follows README.md or NOTES.md, was seen, and could hurt.
1. **Should another member's stray count as the response time that a restoration has to fit?** With
   `slow_readings` 3, comments went for slowness, and its effect on response times was measured. It
   came back at 165 in a quiet pool, but at 3645 in one that always had a stray. A large pool nearly
   always has one, so strays can still cost much of the site's value.
2. **Should the service's own downtime count as its members' silence?** Search was restored at 135,
   and the service was down from 165 to 285. The first check-in, a's, passed the trial and restored
   comments. Then b, at load 100, reversed comments, which it had never run. Search only went at 315,
   and got no wait.
3. **Should one member be able to hold a trial for ever?** One that kept reporting revision 1, as if
   its replies were all lost, still had search on trial and comments off at 495, with every load at 20.
4. **Should a member that crashes and comes back under a new name get relief?** In a pool at revision
   1, a new name reported load 150 once every 90 seconds, beside a healthy member. Search was still on
   after ten of them. Rules 6 and 10 suggest that it should go, but the settled rule on the count doesn't.
5. **Should a slow server that keeps restarting get relief?** With `slow_readings` 3, one that
   restarted at every third check-in, and took 9 seconds to respond at the other two, kept everything
   on for ten minutes. This is NOTES.md's third open question.
6. **Should a member that dies under a restoration fail its trial?** One got comments back at 135, fell
   silent after 150, and restarted at 330. The trial had passed, and nothing was reversed.
7. **Should a lost first reply count as a restart?** A newcomer that reported revision 0 twice in a
   trial reversed it for the whole pool, with a wait of 300.
8. **Should changing pools, or an edit, add work in an overload?** At load 140, a server that began to
   name a pool got everything back for 30 seconds. At load 100, removing the mode `small` put photos
   back to full for 30 seconds, and a newly recorded feature began in full.
9. **Should a full site refuse a new server?** The 1,001st name within a day got 409 and no modes,
   though it named a dimmed pool. Servers that take a new name at each start could get there in a spike.

## 2027-01-07, a second look, at 6a7560a

Tried on the built program, in real time, where the first review hadn't looked: edits during
settling, trials and measurements, alone and in pools; what costs are learned from; a feature that
keeps failing; data saved in mid-trial by the builds at c3b2bbf, 13a8bde and 34eb535; join codes in
JSON and forms; logging out, leaving, and rejoining under the same name; a removed maintainer's
repeats; 700 bad keys before a good one; another site's cursors and key ids; odd policy patches; and
deleting an account with ten sites of 1,000 servers, whose keys stopped working in 0.3 seconds. On 250
random sites of 7 to 14 features with needs, at four loads each, the worst loss was about 10% over
the least. Nothing was lost or leaked, and nothing panicked.

Times, settings and the site are as in the first review, whose bugs weren't tried again.

### Bugs
1. **Removing a feature that's already off puts off relief, though nothing that runs has changed.**
   - Input: a and b are in one pool, and b checks in a second after a. a has load 100 at 0, which
     takes comments, and both have 70 after that. Comments is removed just before 60. From 61, b has
     load 150.
   - Right: search off at 61, as it is without the edit, or with the edit if b is alone. NOTES.md says
     "An edit doesn't put off relief", and b had run the same modes for a minute.
   - Got: an `adjusted` change at 60 with no switches, and search on until 91. It's the same if
     comments is marked essential instead, and then b is given everything at load 150. Alone, it
     gives up search for comments at 61.
   - A lone server that's still settling is hit too, once for each removal. With recipes (20,
     essential), search (50) and w1 to w6 (4 each), load 86 at 0 took w4 to w6. Those were removed one
     at a time, after 0, 15 and 30. At load 150 from 15, search went at 75, and was due at 30.
   - Such a removal also starts a trial over. Search came back at 135, and comments, which was off,
     was removed just before 255. An overload at 360 still gave search a wait of 300.
2. **A reading under 10 teaches a cost, if it's the one taken under the dimmer modes.**
   - Input: a has load 100 at 0, 70 at 15, and 2 at 30, as when a load balancer takes an overloaded
     server out for a moment. From 45 it has 30. It sends no `requests_per_minute`.
   - Right: comments stays at 30, with no measurement. NOTES.md says "Nothing is learned from a
     reading under 10". Comments then comes back at 135, as it does if the load at 30 is 70.
   - Got: `GET /costs` has comments at 64, and it was still off at 390, when the run ended. The
     site's other servers get that estimate too. In another run, one at load 150 lost only comments at
     45, and stayed at 105 until 75. With the right estimate it lost search as well, at 45.

### For the owner to decide
Each of these was seen and could hurt, but follows the notes or isn't clearly ruled out by them.
1. **Should a feature that keeps failing shut out one that fits?** With waits of 60 to 120, so that
   none outlasts the calm, search crashed its server at each trial. It was tried at 135, 285 and 435.
   Comments, which fits easily at load 20, hadn't been tried by 555, and each round went the same way.
   The owner has only accepted this for a feature that isn't expected to fit.
2. **What should a server do with a feature that its reply doesn't name?** README.md doesn't say. Its
   "right guesses stay right" through edits only holds if such a feature runs in full. One server
   lost comments at 0, and stopped running search when that was removed. Its exact loads, 100 and then
   50, took comments from 30 to 40. Another began a new feature during comments' trial, and comments
   was reversed for that overload. Neither edit changed `revision`.
3. **Should a spare server that starts up fail a trial?** b was silent after 15, and comments came
   back at 135. At 180 b reported revision 0 and load 5. The pool lost comments, with a wait of 300,
   though b had stopped two minutes before the trial began.
4. **Should a feature that's removed and recorded again start afresh?** With no check-in in between,
   it doesn't. Comments went at 0, and was replaced after 15 by one that costs 2. At 30, with load 70,
   it was still off, and the old one's measurement took its estimate to 16.
5. **Should a feature that costs nothing go when no plan is enough?** At load 200, one with a cost
   of 0 was switched off with the rest, for no relief.
