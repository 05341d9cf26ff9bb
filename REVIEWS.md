# Reviews

## 2027-01-08, at 4ed3b0c

No lost card, wrong sum or panic was found. There are two small bugs, and both affect only the Staff Room's list.

### Bugs, worst first

1. **A room that's forgotten or reworded comes back, if another tab has only just opened it.**
   - Input: set DEAR titled "Mun", and open its link in a second tab. In the first, within two seconds, press Forget and then Forget it. Wait three seconds, and reload.
   - Right: the list is empty. README.md says that a room which is open in another tab is listed again once an order is given, and none was.
   - Seen: "Mun" left the list, and then came back with 0 of 1 given. Saving a new title in those two seconds left both titles listed. Neither happened once the second tab had been open for three seconds.
2. **After a crash, a room that's opened only briefly isn't listed.**
   - Input: set DEAR titled "Mum", and kill the browser. Start it again at a friend's link to PIRATE titled "Gran". Once the room shows, about a second later, press Staff Room.
   - Right: "Mum" and "Gran", since README.md says that each room which was set or opened is listed.
   - Seen: only "Mum", in three runs of three. After 3.5 seconds in the room, both were listed.

### For the owner to decide

- **Two rooms become one without a word, and that can't be undone.** This bears on the question in README.md. Finish DEAR titled "Mum", set DEAR titled "Gran", and reword "Gran" to "Mum". One room is left, and nothing says so. Rewording it back gives "Gran" the card, and "Mum" starts afresh. A warning before Save would prevent this.
- **The browser's Back button makes a rewording look as if it lost the cards.** Finish "Mun", go to the Staff Room, reword it to "Mum", and press Back. "Mun" opens with DEAR waiting, and is listed again. If it's then played, it can't be reworded to "Mum", since both have cards. The ticket does ask for the old link to start afresh.
- **If the browser's storage is all but full, half of a rewording can be saved.** With 40 characters to spare, a finished "Mun" was given a 29-character title, and the page said that it couldn't save. After a reload, "Mun" had its old place and no card, and the new title was last in the list, with the card.

### What was tried

The built page was driven in Chromium. No other browser, real phone or on-screen keyboard was tried.

- **Stocking.** 300 lists of four words agreed with a separate brute-force search on the fewest objects, and on which words are refused. Those, and the hardest that a search of about 3,000 words found, each took under 0.7 s.
- **Play.** In the six story rooms, three boxes and 39 set rooms, 1,200 random presses and 228 random right sums agreed with a separate model on the line, the shelves and all 42 dead ends. Each set room was then reworded, and kept its shelves and cards.
- **Crashes.** The browser was killed after a card and a rewording. It was reopened at the Staff Room, the old link, the new link, a friend's link, and four links at once. The card and the new wording always came back.
- **Text and links.** Titles with family emoji, flags, Hindi, Korean, control characters and only spaces, at and past the limit. Damaged links and odd box numbers. Links made by hand with 20 overlapping objects opened within 1.5 s.
- **The rest.** Double clicks at four widths, Back during Forget's question, rewording at 360 by 640, a friend's guess, and the fullest worksheet, which came to two upright sheets of A4 or Letter.

## 2027-01-08, a second look, at 3a2dd77

The code is the same, so the two bugs above still stand. Again no lost card, wrong sum or panic was found. There's one more small bug in the Staff Room's list.

### Bug

1. **If three or more friends' links are opened at once, some of their rooms aren't listed.**
   - Input: in another browser, set DEAR three times, titled "Ann", "Ben" and "Cy". In this one, set DEAR titled "Mine". Open the three links at the same moment in background tabs, as a teacher might from a folder of bookmarks. Look at each for three seconds and close it. Then reload the Staff Room.
   - Right: all four rooms, since README.md says that each room which was set or opened is listed.
   - Seen: each tab showed its room, but the list was "Mine", "Cy", "Ann". Nothing said that "Ben" was missing, and it can't be reworded or printed until its link is opened again.
   - How often: in 16 runs of 16 with three to eight links in background tabs, and once only two of eight were listed. With three in foreground tabs of a newly started browser, it was one run in four. It didn't happen with two links, or with five that were 0.3 s apart. "Mine" was never lost.

### For the owner to decide

- **Does "360 by 640" mean the phone's screen, or the part that the page gets?** A browser's own bars take some of it, and below a height of 600 the blackboard no longer stays in sight. At 360 by 560 or 599, open HAPPY, BIRTHDAY, DEAR, MUM and press − under PAN. The orders, the line and the reason for the refusal are all below the screen, so the player has to scroll down to see what each press did. At 360 by 560 the Kitchen's refusals are out of sight too. At 600 and 640, all is in sight.
- **Rooms that differ only in their pleas look the same in the list.** Set DEAR with the plea "For Ann", and again with "For Ben". Both rows read "A Note from the Staff Room", with the same order, and Forget's question gives only that title. So the wrong one could be forgotten, with its cards.
- **After a crash, the front page can open at a room that's finished.** Finish the Study, kill the browser, and open the front page. All three cards come back, but it shows the Study. After an ordinary exit, it shows the Kitchen.

### What was tried

The release build was driven in Chromium, mostly where the first review hadn't looked. Phones were only emulated, and no other browser or screen reader was tried.

- **Saving.** A tab that was frozen, or came back by Back, after another had made cards. A card given within 12 ms of another tab's listing a room, 25 times. Two crashes in a row, and a crash after Forget and Take it back. An earlier release's save, followed by rewording and forgetting. With storage blocked, play and rewording go on, and the page says that it can't save.
- **Size.** With 1,000 finished rooms, the page opened in 0.5 s and a rewording took 1.2 s. Their album of 4,000 cards took 7 s, and one of 1,200 took 2 s.
- **Words and hints.** 22 lists, mostly of anagrams or of words that need the same rare letter, were each answered within a second. The 18 that were stocked, and the whole story, were finished by following the hints.
- **Pressing.** Holding Enter on Rattle the lid and on Forget. Double clicks and double taps into a dead end. At 18 sizes of window, Take it back never appeared under a button that had just been pressed in the Study. Saving a title while an input method was still composing it, and rewording in a window 300 high, as if above a keyboard.
- **Paper and pictures.** PDFs of a worksheet and of an album of 161 cards, a saved SVG, dark mode, and a friend's clues on a phone were looked at. A worksheet of 20 objects takes three sheets if it's on A5, or on A4 turned sideways.
