# Reviews

## 2027-01-07, at 69fec3a

Tried on the built program: every site route as a stranger, a key and nobody, and the owner's as a
maintainer; removed maintainers' keys; repeats; odd names, numbers and settings; 16 callers at once,
killed in mid-write; a second copy on the same data, data behind a link, and a file cut short; 100
features of 8 modes with 1,000 servers; paging; and strays, trials and pools in real time. On 150
random sites, no reply broke an essential mark or a need, or dimmed a feature that the relief didn't
need. Without needs, the worst loss was 12% over the least. Nothing was lost or leaked, and nothing
panicked. Bug 3 and question 1 were played on the tests' simulated clock.

Below, times are in seconds, servers check in every 15 and report the revision that they were last
given, and settings are the defaults. Unless it says otherwise, the site is the ticket's, the load is
40, *slow* is 1200 ms and other readings are 100 ms.

### Bugs
1. **If the guesses add up to well over 100%, a nearly idle server gets nothing back for an hour.**
   - Input: recipes (cost 40, essential), search, photos and comments (50 each). A lone server has
     load 200 at 0 and 15, and loses photos and comments. It has load 75 at 30, and 30 from then on.
     `GET /costs` now has those two at 40.63 each.
   - Right: photos back at 150. NOTES.md allows such guesses, and says that the server is then "taken
     to have as much work left as its running features are thought to cost". That's 90, so the load
     expected with photos is 30 × 130.63 / 90, or 44, which fits. By the measured drop it's 55.
   - Got: nothing back until 3630, with no overload and no reversal. It's the same at load 15 with
     all four guessed at 60.
2. **In a pool, relief for a slow server can come later than the price that README.md gives.**
   - Input: `slow_readings` 3, with a and b in one pool. a has load 100 at 0, and 70 at 15 and 30.
     b checks in a second after a, from 16, and is slow from 121 on.
   - Right: search off at 151. With `slow_readings` at 1 it goes at 121, and README.md and the ticket
     both put the price at two check-ins, or 30 seconds.
   - Got: at 135 a's check-in restores comments, so b is given more work while it's slow. At 151 b
     only gets back the modes that it was already slow under, and comments gets a wait of 300 for an
     overload that began before it came back. Search goes at 181, at twice the price.
3. **If the clock is set back in a trial, later strays hold that trial up until it has caught up.**
   - Input: `slow_readings` 3, with a, b and c in one pool. a has load 140 at 0, all have 70 at 15 and
     30, and then 20. Search is restored at 135. After 150 each is slow twice and then quick, in turn,
     so that there's always a stray. At 180 the clock is set back an hour.
   - Right: comments back within a few minutes, as it is at 285 if the clock is left alone. NOTES.md
     says that only strays which go back to the trial's own time hold it up, and the other timers
     don't wait for the clock.
   - Got: comments stays off until 3885.

### For the owner to decide
Each of these follows README.md or NOTES.md, was seen, and could hurt.
1. **Should another member's stray count as the response time that a restoration has to fit?** With
   `slow_readings` 3, comments went for slowness, and its effect on response times was measured. It
   came back at 165 in a quiet pool, but at 3645 in one that always had a stray. A large pool nearly
   always has one, so strays can still cost much of the site's value.
2. **Should the service's own downtime count as its members' silence?** Search was restored at 135,
   and the service was down from 165 to 285. The first check-in, a's, passed the trial and restored
   comments. Then b, at load 100, reversed comments, which it had never run. Search only went at 315,
   and got no wait.
3. **Should one member be able to hold a trial for ever?** One that kept reporting revision 1, as if
   its replies were all lost, still had search on trial and comments off at 495, with every load at 20.
4. **Should a member that crashes and comes back under a new name get relief?** In a pool at revision
   1, a new name reported load 150 once every 90 seconds, beside a healthy member. Search was still on
   after ten of them. Rules 6 and 10 suggest that it should go, but the settled rule on the count doesn't.
5. **Should a slow server that keeps restarting get relief?** With `slow_readings` 3, one that
   restarted at every third check-in, and took 9 seconds to respond at the other two, kept everything
   on for ten minutes. This is NOTES.md's third open question.
6. **Should a member that dies under a restoration fail its trial?** One got comments back at 135, fell
   silent after 150, and restarted at 330. The trial had passed, and nothing was reversed.
7. **Should a lost first reply count as a restart?** A newcomer that reported revision 0 twice in a
   trial reversed it for the whole pool, with a wait of 300.
8. **Should changing pools, or an edit, add work in an overload?** At load 140, a server that began to
   name a pool got everything back for 30 seconds. At load 100, removing the mode `small` put photos
   back to full for 30 seconds, and a newly recorded feature began in full.
9. **Should a full site refuse a new server?** The 1,001st name within a day got 409 and no modes,
   though it named a dimmed pool. Servers that take a new name at each start could get there in a spike.
