# Reviews

## 2027-01-09, of 79f7d5b

**No bug found.**

### What I tried
I read the server and the page, and then used the built server with 63 accounts, by its routes and in Chromium, and a few scenes that I didn't keep.
- **A full crit.** 60 paintings were hung or moved in, by 16 callers at once, and 58 students walked round. The grid, each painting's results and the summary agreed with my own count.
- **The seal and the silence.** A classmate, a tutor and an admin got no seal, and the painter's post was refused, before and after a `kill -9`. The wall, the crits, a long discussion and a photo came back the same.
- **A shared computer.** After a sign-out, with a second tab open, no statement or notes were left in the browser. When a session ended, the next person got no draft.
- **A change under someone's hands.** A move, a reveal, a closing, a restart or a change of roll came while a comment, notes or a statement was being typed. The text was kept or quoted. Two tutors edited one roll, and the second was asked.
- **Odd input.** Words such as `__proto__` and `a,b`, markup in a title, the longest statement and notes in emoji, wrong addresses, and tall, wide, tiny and 3 MB photos. Pins landed where I pointed, at desktop and phone widths.
- **Strangers and roles.** A visitor's call, a student promoting themselves, and a tutor inviting an invited admin again as a student were refused.

### For the owner to decide
None of these breaks a written rule, but each could hurt someone. I saw each happen. The worst is first.

1. **Any student who's off the roll can keep a thread out of its crit, just by doing as the wall asks.** Ben opens Harbour outside Night. The wall tells Fay, who isn't on the roll, that it needs her words, and she chooses. Ben can now neither move it nor withdraw it. NOTES.md says that a tutor can put Fay on the roll, but that's refused if she has since been disabled or made a tutor, and a roll of 60 has no room. Ben then has to type it all again, which the ticket set out to prevent. With one chooser, the refusal also tells him that she's off the roll.
2. **A small edit to the word list stops moves into every crit that was set up before it.** Tess sets up a crit, and then adds a full stop to the meaning of "warm". A thread that's opened after that is refused: "The crit has a different word list". The word list's screen doesn't warn her. NOTES.md has this as an open question.
3. **Following "Hang it in Night" leaves the typing behind.** Ann fills in "Open a thread", and then follows the link. The hanging form is blank, and doesn't say where her text went. She types it again and seals it. Her next "Open a thread" then opens with that statement and those three words in plain view, marked as not saved, while the painting is still silent. Only her account sees it, and it stays until she discards it or signs out.
4. **A tutor can bar a student from a crit without the warning.** Tess presses "Take this thread down" on a thread that's outside any crit. While she reads the confirmation, its painter moves it into a crit that has begun. The confirmation doesn't gain "can't hang another in this crit", and once she accepts, nobody can lift the bar.
5. **A latecomer can seal after reading the class's response.** Once the crit has begun, Ben opens Harbour outside it and reads a classmate's comment, "so heavy and lonely and still". He opens Harbour again with those three words, and moves that one in. The owner has accepted second threads, but this one counts in the crit's summary.
6. **A silent painter who has become a tutor can still write on their own thread, for other tutors to read.** They invite a student named "I meant airy, bold and raw". On a thread outside a crit, that shows under "Still to choose".
7. **The longest discussion that the limits allow is slow in the browser.** With 11,686 comments, nearly all with a pin and a quote, the thread took 27 s to open and 14 s to show a new comment. With 1,183 it took 2 s and 0.4 s, so a real class is unlikely to notice.

## 2027-01-09, of f58c26a

**One bug found,** which loses an unsealed statement. I found none in the seal, the silence or the results.

### The bug
**A half-written statement is erased when its painter's session ends, though they never signed out.**
- **Input.** Bo signs in on his own device. 29½ days later he opens "Open a thread", types a statement, ticks two words and closes the tab. The next day he opens it again. His session has reached its 30 days, so he's asked to sign in, and does. Nobody else has used the device.
- **The right answer.** His statement and words are in the form. NOTES.md says that "a half-written statement is kept on the painter's device until it's sealed or they sign out", and he has done neither. They do come back if he types them on day 28 and returns on day 29.
- **What it did.** The form is blank, and the text isn't quoted. The page says only "Your last change may not have been saved before you left. Please check."
- **A quicker way to see it.** That was a scene. With the built server and Chromium, fill in the form, change the account's password from another device, and then reload, or close the tab and open it again. The statement is gone from the browser's storage before the sign-in. It survives only if the tab stays open and they sign in again there, without a reload.

### What I tried
I read the server and the page, and used the built server by its routes and in Chromium, where the last review hadn't.
- **An upgrade.** Data from the first release (6ed8e5d) opened in this one, and its threads moved into a crit with their words and photo. A statement, notes and a comment that were being typed across the upgrade were kept. The old release then refused the data, as README.md says.
- **A year's use.** 30 students had 30 crits, and then 12 browsers walked round another while the rest chose and commented. No choice took over 0.2 s, the tutor's grid ended full, the wall's pages had each of 900 threads once, and a painter's page agreed with my own count.
- **Accounts.** Inviting an address in capitals, twice, or while it was disabled, a withdrawn invitation's link, two admins disabling each other at once, and ADMIN_EMAIL set to a student's address. A page that was open as its user was disabled got nothing more, and a demoted tutor's lost the grid. A call from another origin was refused, and the server's log had no seal.
- **A slow or plain network.** Typing on while a comment or notes were being saved, leaving or reloading during an upload, a 40 s upload, typing before the script came, and plain HTTP under a local name.
- **Photos.** One that a phone had turned, files that were empty or cut short, and the same photo in three threads, two of which were taken down.
- **Long lists and small screens.** 206 people, a roll of 60 with long names, 60 words on a painter's page, a 340-pixel phone, the dark theme, and Back during a confirmation.

I couldn't try a backup or a restore, since this copy of Stet lacks the tool that `stet deploy docker` needs.

### For the owner to decide
None of these breaks a written rule, but each could hurt someone. I saw each happen. The worst is first.

1. **A painting can be sealed for good without the photo that was chosen for it.** Cat fills in the hanging form of a crit that has begun, with a photo, and the page reloads. Her text and words come back. Her photo doesn't, as NOTES.md says, but nothing tells her. She types the medium and presses Enter, which seals it with no confirmation. She can then neither add the photo nor withdraw, and a take-down would bar her.
2. **Replacing a crit strands the statements that were being written for it.** Tess deletes "Nihgt", which has no paintings yet, and sets up "Night", since that's the only way to mend a title or a brief. Ann had left a half-written statement in the old one's form. The new form is blank, and nothing leads to her text. It can still be read at the old form's address, if she finds that in her browser's history.
3. **Withdrawing a thread deletes the painter's notebook and statement without saying so.** The confirmation says only "Nobody has responded yet, so you can still start again." Someone who withdraws to mend a title or a photo loses their saved notes, and has to type the statement again.
4. **Removing a comment renumbers the later pins.** Tess writes "Look at pin 2", which is Cat's. Ben removes his earlier comment, and pin 2 is now Dev's, elsewhere on the painting.
5. **A mistyped name sets up a crit before it's ready.** In the roll's box, Enter adds the name that matches. Once two are on it, Enter after a name that matches nobody sends the whole form. A brief that hadn't been written yet can then never be added.
