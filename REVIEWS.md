# Reviews

## 2027-01-09, of 79f7d5b

**No bug found.**

### What I tried
I read the server and the page, and then used the built server with 63 accounts, by its routes and in Chromium, and a few scenes that I didn't keep.
- **A full crit.** 60 paintings were hung or moved in, by 16 callers at once, and 58 students walked round. The grid, each painting's results and the summary agreed with my own count.
- **The seal and the silence.** A classmate, a tutor and an admin got no seal, and the painter's post was refused, before and after a `kill -9`. The wall, the crits, a long discussion and a photo came back the same.
- **A shared computer.** After a sign-out, with a second tab open, no statement or notes were left in the browser. When a session ended, the next person got no draft.
- **A change under someone's hands.** A move, a reveal, a closing, a restart or a change of roll came while a comment, notes or a statement was being typed. The text was kept or quoted. Two tutors edited one roll, and the second was asked.
- **Odd input.** Words such as `__proto__` and `a,b`, markup in a title, the longest statement and notes in emoji, wrong addresses, and tall, wide, tiny and 3 MB photos. Pins landed where I pointed, at desktop and phone widths.
- **Strangers and roles.** A visitor's call, a student promoting themselves, and a tutor inviting an invited admin again as a student were refused.

### For the owner to decide
None of these breaks a written rule, but each could hurt someone. I saw each happen. The worst is first.

1. **Any student who's off the roll can keep a thread out of its crit, just by doing as the wall asks.** Ben opens Harbour outside Night. The wall tells Fay, who isn't on the roll, that it needs her words, and she chooses. Ben can now neither move it nor withdraw it. NOTES.md says that a tutor can put Fay on the roll, but that's refused if she has since been disabled or made a tutor, and a roll of 60 has no room. Ben then has to type it all again, which the ticket set out to prevent. With one chooser, the refusal also tells him that she's off the roll.
2. **A small edit to the word list stops moves into every crit that was set up before it.** Tess sets up a crit, and then adds a full stop to the meaning of "warm". A thread that's opened after that is refused: "The crit has a different word list". The word list's screen doesn't warn her. NOTES.md has this as an open question.
3. **Following "Hang it in Night" leaves the typing behind.** Ann fills in "Open a thread", and then follows the link. The hanging form is blank, and doesn't say where her text went. She types it again and seals it. Her next "Open a thread" then opens with that statement and those three words in plain view, marked as not saved, while the painting is still silent. Only her account sees it, and it stays until she discards it or signs out.
4. **A tutor can bar a student from a crit without the warning.** Tess presses "Take this thread down" on a thread that's outside any crit. While she reads the confirmation, its painter moves it into a crit that has begun. The confirmation doesn't gain "can't hang another in this crit", and once she accepts, nobody can lift the bar.
5. **A latecomer can seal after reading the class's response.** Once the crit has begun, Ben opens Harbour outside it and reads a classmate's comment, "so heavy and lonely and still". He opens Harbour again with those three words, and moves that one in. The owner has accepted second threads, but this one counts in the crit's summary.
6. **A silent painter who has become a tutor can still write on their own thread, for other tutors to read.** They invite a student named "I meant airy, bold and raw". On a thread outside a crit, that shows under "Still to choose".
7. **The longest discussion that the limits allow is slow in the browser.** With 11,686 comments, nearly all with a pin and a quote, the thread took 27 s to open and 14 s to show a new comment. With 1,183 it took 2 s and 0.4 s, so a real class is unlikely to notice.
