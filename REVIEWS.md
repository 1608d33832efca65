# Reviews

## 2027-01-09, after Top up

**Tried on the page, in Chromium:** 750 random keys with pauses, windings and reloads, checking that the
figures add up, that a pause holds, and that W takes 0.10 L or nothing. Also W with the focus on other
controls and in the help, a double click, three tabs, a link over a kept sink, and full storage.

**Tried on the simulation:** top-ups in 600 piles and in every pair of dishes, and trimming each pair a
press at a time. Also saving some 90,000 moments of rough play with top-ups, the tap left running on
some 2,600 stacks and piles, and the feats won in 600 short games.

Three bugs turned up, and each was seen on the page.

### 1. A sink that was really played isn't kept, and its link is refused

- **Input:** Empty sink. Click Mixing bowl, and drag a Glass from the rack into its middle. Set Faucet to
  0 and Tap to 100%, and wait 30 seconds. Choose the mixing bowl, click Pick up, wait two seconds, and
  press the down arrow ten times. Its rim is now just under water, and the tap runs into the glass.
  Wait 25 seconds, pause, and click Copy link. Open the link in another browser, and reload the first.
- **Right:** both show the paused moment, with 45.60 L from the tap. README.md says that the sink is kept
  twice a second and as the page is left, and that only a sink which no play could give is refused.
- **It did:** the link gave "That sink couldn't be opened". The reload gave 31.19 L from the tap, which is
  18 seconds earlier. Nothing had warned of either.
- **How far it goes:** keeping stops after about seven seconds of holding, and starts again once the bowl
  is let go and play goes on. The height has to be right to a few millimeters. In the simulation, a cup
  in a bowl does it too. No pile that was left alone did.

### 2. Stowaway is won with no dish in an air pocket

- **Input:** on a first visit, shut the tap at once, turn on Upside down, and click Pan.
- **Right:** no feat. Stowaway is "Float a dish in another's air pocket."
- **It did:** a second and a half later it said "Stowaway! That's 1 of 8." The bowl was floating in the
  sink, open to the sky, with one lip hooked under the pan. The pan stood on its edge, full of water but
  for 0.01 L of air. A feat that's won stays won, so the player can't then earn it.

### 3. A sunken bowl that has no air lets out bubbles

- **Input:** Empty sink. Click Bowl, and drag a Cup from the rack into its middle. Set Faucet to 0 and Tap
  to 100% for 30 seconds, shut the tap, and wait eight more. Both are "Sunk" and full, with no air in the
  panel or the picture. Drag the cup 10 cm straight up, which keeps it under water.
- **Right:** no bubbles. README.md says that a dish which stays under water gets no air but what another
  lets out, and that when a guest leaves it, water takes the guest's place.
- **It did:** bubbles rose from the bowl's lip. In the simulation they come to 0.17 L, where README.md's
  known gap is 0.02 L. Letting go of bug 1's mixing bowl, which holds 1.76 L, gives about 21 L of them.

### For the owner to decide

These are as README.md says, but could catch a player out.

- **Playing on in a link replaces your own kept sink for good.** One press of W or Play does it, with no
  warning, and winding back goes only as far as the link's first moment.
- **Top up on a sunken dish gives that dish nothing, and doesn't say so.** On After lunch's sunken bowl,
  "From the tap" and "In the sink" each rose by 0.10 L, and the bowl stayed at 0.69 L.
- **Top up is refused where only a bent way leads in.** A sunken glass with a pot floating 2 cm above it
  counts as covered, though the water would only have joined the sink's.

The gap about over 120 presses in an instant is real: after 140, the link was refused. It's unlikely to
hurt anyone, since 30 presses a second for half a minute never reached it.

## 2027-01-09, a second look

This looked where the review above didn't. Its three bugs still stand, so the numbers go on from there.

**Tried on the released page, in Chromium:** swipes on five sizes of phone, drags that end outside the
picture or under the help, winding to and fro after drags, feats in two tabs, blocked storage, the Back
button, and the site in a subfolder. Also 355 forged links with extreme numbers, none of which broke the
page, and four stacks of up to twelve dishes under the tap, which kept to real time. The sound was
measured, and is silent when it's off or paused.

**Tried on the simulation:** 300 games of jamming and prying dishes by hand, 200 piles that were flooded,
drained and flooded again, and a quarter of an hour of each scene that has dishes. No saved moment was
refused, and prying put no wall through another. Of README.md's rare gaps, 1 of 1,000 new rim trials
leaked 0.005 mL, and 1 of 1,500 new dives gained 0.055 L of air, a little over the 0.04 L that it gives.
Neither would hurt a player.

Two more bugs turned up, and both were seen on the page.

### 4. Play with a dish that's already in the hand isn't kept, once another tab has been played in

- **Input:** on a first visit, shut the tap and click Pick up, which lifts the pot. Open the page in a
  second tab, click Last orders, and close that tab. Back in the first, click Turn right eight times,
  which pours the pot out. Click Let go, wait ten seconds, and reload.
- **Right:** the overturned pot, with 12.3 L from the tap. README.md says that the tab which keeps the
  sink is "the one where you last changed the sink".
- **It did:** it showed the closed tab's four glasses, with 15.00 L from the tap. The first tab's whole
  sink was gone, with no warning and nothing to wind back to.
- **How far it goes:** F and G in place of the buttons lose it too. With one swing of the faucet before
  the pouring, the right sink came back.

### 5. On a phone that's held sideways, the page gets stuck on the picture

- **Input:** a touch screen of 844 by 390, 800 by 360 or 667 by 375, as Chromium emulates it. Flick the
  page up from the Upside down switch, to bring the sink into view. Then swipe up or down, to reach the
  rack, Pause or Top up.
- **Right:** the page scrolls, or the controls stay in reach. The tickets ask that they fit a phone.
- **It did:** the picture filled the screen, with no button in view, and six swipes across it didn't
  move the page at all. At 844 by 390 the picture is 528 pixels tall, so it never fits, and the rack and
  the sink's floor can't be seen together.
- **How far it goes:** a swipe in the 10 pixel margin at the screen's edge still scrolls. The page didn't
  stick upright at 390 by 844, or sideways at 932 by 430.

### For the owner to decide

- **Coming back by the Back button doesn't pause.** Open the tap, go to another page in the same tab, and
  press Back. The sink is as it was left, but playing: 2.5 L more had run three seconds later. README.md
  says that it "comes back paused", as it does after a reload.
- **The letter keys need a Latin layout.** The K key didn't work when it was sent as a Russian layout's
  "л". Caps Lock is no trouble.
