# Reviews

## 2027-01-08, at 4ed3b0c

No lost card, wrong sum or panic was found. There are two small bugs, and both affect only the Staff Room's list.

### Bugs, worst first

1. **A room that's forgotten or reworded comes back, if another tab has only just opened it.**
   - Input: set DEAR titled "Mun", and open its link in a second tab. In the first, within two seconds, press Forget and then Forget it. Wait three seconds, and reload.
   - Right: the list is empty. README.md says that a room which is open in another tab is listed again once an order is given, and none was.
   - Seen: "Mun" left the list, and then came back with 0 of 1 given. Saving a new title in those two seconds left both titles listed. Neither happened once the second tab had been open for three seconds.
2. **After a crash, a room that's opened only briefly isn't listed.**
   - Input: set DEAR titled "Mum", and kill the browser. Start it again at a friend's link to PIRATE titled "Gran". Once the room shows, about a second later, press Staff Room.
   - Right: "Mum" and "Gran", since README.md says that each room which was set or opened is listed.
   - Seen: only "Mum", in three runs of three. After 3.5 seconds in the room, both were listed.

### For the owner to decide

- **Two rooms become one without a word, and that can't be undone.** This bears on the question in README.md. Finish DEAR titled "Mum", set DEAR titled "Gran", and reword "Gran" to "Mum". One room is left, and nothing says so. Rewording it back gives "Gran" the card, and "Mum" starts afresh. A warning before Save would prevent this.
- **The browser's Back button makes a rewording look as if it lost the cards.** Finish "Mun", go to the Staff Room, reword it to "Mum", and press Back. "Mun" opens with DEAR waiting, and is listed again. If it's then played, it can't be reworded to "Mum", since both have cards. The ticket does ask for the old link to start afresh.
- **If the browser's storage is all but full, half of a rewording can be saved.** With 40 characters to spare, a finished "Mun" was given a 29-character title, and the page said that it couldn't save. After a reload, "Mun" had its old place and no card, and the new title was last in the list, with the card.

### What was tried

The built page was driven in Chromium. No other browser, real phone or on-screen keyboard was tried.

- **Stocking.** 300 lists of four words agreed with a separate brute-force search on the fewest objects, and on which words are refused. Those, and the hardest that a search of about 3,000 words found, each took under 0.7 s.
- **Play.** In the six story rooms, three boxes and 39 set rooms, 1,200 random presses and 228 random right sums agreed with a separate model on the line, the shelves and all 42 dead ends. Each set room was then reworded, and kept its shelves and cards.
- **Crashes.** The browser was killed after a card and a rewording. It was reopened at the Staff Room, the old link, the new link, a friend's link, and four links at once. The card and the new wording always came back.
- **Text and links.** Titles with family emoji, flags, Hindi, Korean, control characters and only spaces, at and past the limit. Damaged links and odd box numbers. Links made by hand with 20 overlapping objects opened within 1.5 s.
- **The rest.** Double clicks at four widths, Back during Forget's question, rewording at 360 by 640, a friend's guess, and the fullest worksheet, which came to two upright sheets of A4 or Letter.
