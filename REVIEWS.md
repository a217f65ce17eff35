# Reviews

## 2027-01-09, of a095de8

I drove the built page in Chromium, with a clock that I could set. The examples below are on the
tests' small farm, with a real day started at 10:00 unless they say otherwise.

I tried about 1,700 random flights, corrections, rejections, Undos, reloads and next days, against a
separate model of the routes and the photos. No offer broke the reserve or the overlap, no strip was
wrongly covered, and correcting a flight back always restored its strips. I found nothing wrong with
odd numbers and long names, a phone's screen, a log of 116 flights printed to A4, or saved data that
was cut short or altered. With 30 fields of 600 strips and 12 batteries, a step takes about a second.
I also left forms open in one tab while using another, followed the last half hour of light, and
tried the README's limits.

### Bugs, worst first

**1. A weather or reading form that's left open wipes out what another tab recorded, and an unsafe
flight is offered.**
- *Wind.* Open *Weather* in tab 1. In tab 2, enter a wind of 9 m/s, and it says "Too windy to fly". In
  tab 1, change only *Light until*, and save. Both tabs go back to calm, and offer A on 1–11.
- *Charge.* Open battery A's reading in tab 1, where it's filled in as 100. In tab 2, fly A on 1–11
  and land with 20%. Save in tab 1 without typing. At 10:16 A is "Full", and is recommended for
  11–20, a 15-minute flight, though it holds only its reserve.
- *Damage.* Open A's reading in tab 1. In tab 2, set A aside as swollen. In tab 1, type 98 and save.
  A is back in use, and the page says to put it on charge.

The wind of 9, the 20% and the setting aside should stand, or the pilot should be told of the clash.
The README says that "a battery's form isn't saved if another tab has changed that one since it
opened", and corrections and rejections are refused in the same way. Here there's no notice. The
launch checks do repeat the wrong wind and charge, so a careful pilot could catch those two.

**2. The page says "No battery will be ready while there's light" when one will be.** Start at 13:55.
A flies 1–11, and lands at 14:11 with 20%. B flies 11–20, and lands at 14:26 after strip 19, with
22%. Put A on charge, as the page says.
- It should say that A can fly 19–20 at about 14:43, and that every strip fits in the light.
- From 14:26 to 14:42 it says "1 of 20 strips won't be flown. No battery will be ready while there's
  light." At 14:43, with nothing more entered, it says to unplug A and that every strip fits. I flew
  19–20 at 14:45, and finished the farm at 14:52. A pilot who believed it would have gone home.
- The plan and a rehearsal say the same with only battery A, at 10%, and light from 14:15 to 15:00.
  Once A is on charge, that rehearsal has no *Skip to* button, so its clock can't be run on.

**3. Starting the survey over can silently do nothing.** With strips covered in the plan, press
*Start the survey over* in tab 1. Start the day in tab 2, and then press *Forget them* in tab 1. The
strips should be forgotten, or the page should say that they weren't, as it does for a rejection.
There's no notice, and they're all still covered on that day and in the next plan.

### For the owner to decide

I saw each of these, and each could hurt a pilot, though they look deliberate.

- **Trying another spacing can lose the survey, with no warning.** With 11 strips covered, change the
  spacing from 40 to 30, start a day, end it without flying, plan the next, and go back to 40. None is
  covered. A field that's moved by 1,280 m, on the other hand, keeps all 11.
- **A battery that loses 22% in a minute, and finishes no strip, is trusted as before.** Once it's
  cool, it's offered 1–7 at its rated drain.
- **A warm battery can be sent to the charger** by a rehearsal that's begun just after a real landing,
  by entering it again under another name, or by setting the device's clock forward.
- **If storage is full,** there's a notice, but after a reload a battery that has just landed with 20%
  is cool and full, and is offered 1–11.
- **A battery can be held far longer than any cooling time that was set.** Land A with a cooling time
  of 60 minutes. Plan the next day with 15, start it, end it, and plan another with 60. A has 1 h 45
  min to go, where 60 minutes would do. Only a comment in cooling.tests mentioned this.
- **Corrections differ from the ticket in three ways,** and the form explains the first two.
  - An added strip may stay uncovered. Land after 8, reject 7–10, and correct to 11: 9–10 stay
    uncovered, though the rejection took away only 7–8.
  - A strip that an earlier day covered can be lost. With 1–8 covered, fly 8–9 and 9–12, and correct
    the first to None. Strip 8 has to be flown again.
  - A gap is drawn as rejected with no covered strip beyond it. Fly 1–11 and 11–20, reject 11–20, and
    correct the first flight to 8.

## 2027-01-09, of 7696cba

This is the same program, and I looked where the review above didn't. Its three bugs aren't repeated
here. The examples are again in Chromium, on the small farm, with a real day started at 10:00 unless
they say otherwise.

I saved plans, days and rehearsals in five older builds, from the first to the one before corrections.
All of them opened, and the older flights that I tried could be corrected. I took about 4,000 random
steps in rehearsals of 90 random farms, with wind and slanted fields. Nothing panicked, and none of 369
offers broke the reserve or the light by a separate model of the routes. I found nothing wrong with
a double click on *Back to flying*, a refused wind, German or Arabic numbers, a tab that was frozen or
reached by Back, a sorted log, a phone on its side, printing in dark mode, or a forecast of 144 flights.

### Bugs, worst first

**1. A real day stops following the device's clock once that's put right, and doesn't say so.**
- *Set back.* Start the day with the device an hour fast, at 11:00, and set it to 10:00. Launch A on
  1–11, a 16-minute flight. At 10:30 the page should say "It's overdue, and may be using its reserve",
  as it does otherwise. It shows 11:00, "Flying out" and "Home by 11:16". Record the landing, and the
  log says 11:00–11:00. At 10:59 A still has 15 minutes of cooling to go.
- *Another time zone.* Start the day at 14:10, move the device's zone an hour east, and reload. It's
  15:10 and the light ended at 15:00, so no flight should be offered. The page shows 14:10, offers A
  on 1–11, "home by 14:26", and launches it.

The plan's screen and the README both say that a real day follows the device's clock. The README's
only limit on that is that setting it forward cools the batteries.

**2. Strips beside the pad are said to be out of a full battery's reach.** Make Paddock 2,400 m wide,
with its middle at −1,300 east and 300 north, and give both batteries 12 minutes. Its edge is then
100 m from the pad, and strip 1 is on the far side.
- The plan says "60 of 60 strips won't be flown. Even a full battery can't reach them and come home."
  A day says "The rest is out of reach".
- That's false of more than half of them. With a bearing of 180, which is the same ground, 33 strips
  are covered before the light ends, and the first six take 9 minutes.

The README does have a flight begin on its run's first strip. But the page should then say that it's
strip 1 that can't be reached. A pilot who believed it would give up on the field.

**3. *Put it back* seems to do nothing once the day has begun.** Add a second field, remove it, start
the day, and press *Put it back*, which is still showing. The field should join the day, or the page
should say that it's left for the next one. There's no notice, and after Paddock's two flights the
coverage screen says "Every strip is covered." The field turns up, unflown, in the next plan.

### For the owner to decide

I saw each of these too.

- **Putting a mistyped charge right on the battery's card leaves the drain too hopeful.** A lands after
  strip 8 with 20%, which is typed as 80. Reload, so that Undo is gone, and correct A's reading to 20.
  B is offered 8–19 at 10% less drain than rated, with no warning. At the real drain six strips fit,
  and those twelve take more than a whole battery. The log still says 80, and *Correct* can't change it.
- **The day's last flight can't be held long enough to launch.** Start at 14:44. From then on the offer
  loses a strip every 10 seconds to 2 minutes, and each time the checks are cleared and the mission has
  to be loaded again. A shorter flight can't be chosen. So a pilot who needs the three minutes that the
  forecast allows can launch only by entering a later end of the light.
- **Light that's cut short during a flight gets no warning,** though wind does. Launch at 13:55, and
  change *Light until* to 14:00. At 14:05 the card says "Home by 14:11", and not to come home.
- **A rehearsal fills in each landing at the rated drain.** With 40% more drain learned, a flight is
  estimated to leave 31%, and its form says 52. Accepting that makes the later flights too long.
- **The page may not open in a field with no signal.** Reloaded offline, from a server that has the
  browser check its cache, it gives the browser's error. The README doesn't mention this.
- **One slip can move or lose a field.** A drag on the plan's map moves it at once, with no Undo, and
  the estimates go by the new place. *Remove* doesn't ask, and *Put it back* lasts ten seconds.
