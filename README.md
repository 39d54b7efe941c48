# The Painter Stays Silent

This is a web app for a written studio critique. A student opens a *thread* about a painting, and seals a statement and three words from the tutor's list. Classmates choose three words of their own and discuss the work, and can pin a comment to a spot on its photo. The painter reads in silence, and may keep a private notebook.

When a tutor ends the silence, the seal is revealed and the painter may reply. Everyone sees which intentions came across, which were missed and what people saw unprompted. Each painter's page adds that up across their work. A *crit* does the same for a whole class at once.

NOTES.md has the rules that must always hold, and the smaller ones that you would notice.

## Trying it
You need Stet, and Node 22.15 or later. Start the server from this folder, and leave it running. It saves in data/.

    ADMIN_EMAIL=you@example.com ADMIN_PASSWORD=a-long-password stet run --watch

Open http://127.0.0.1:8081 once it says so. You'll play three people, so end each step but the last with "Sign out", which is in the menu under your name.

1. Sign in as you@example.com, with a-long-password. You're the first tutor. Go to "Word list", and press "Start with suggested words".
2. Press "Create an account", and join as Ann, with ann@example.com and a-long-password. The server prints a code in place of mailing it, so copy that from the terminal, and press "Join" again.
3. Join as Ben in the same way, with ben@example.com.
4. As the tutor, go to "People", and press "Let in" beside both.
5. As Ann, press "Open a thread". Give it the title Harbor and any statement, and tick lonely, restless and tender. Press "Seal and fall silent", and then "Seal without a photo".
6. As Ben, open Harbor on the wall. Tick lonely, tender and warm, and press "These are my words".
7. As the tutor, open Harbor. Press "End the silence", and then "Break the seal".

The thread now shows Ann's statement, and says "Two of the three came across". Lonely and tender came across, restless was missed, and warm was seen unprompted.

## Running a crit
A tutor presses "Set up a crit" on the wall, and puts students on its *roll*. Each of them hangs one painting from the crit's page. A silent thread that was opened outside the crit can be moved in, by its painter or a tutor.

After "Begin the crit", the students walk round choosing words, while the tutor watches a grid of who has chosen. "Close the crit" ends all its silences together, and its page adds up the results.

Under "People", tutors also invite and rename people. The first tutor is called "Admin" until they're renamed there. Admins make other tutors, and can demote or disable each other.

## Limits that you may meet
- **Withdrawing a thread deletes its statement and notebook,** and the confirmation doesn't say so. Copy them first if you mean to start again.
- **Enter can set up a crit before it's ready.** In the roll's box, Enter adds the name that matches. If none does, and the form already has a title and two students, it sends the form. The brief can't be changed afterward.
- **Deleting a crit strands the statements that were being written for it.** Nothing leads to them, though each painter can still read theirs at the old hanging form's address, in the same browser.
- **A thread with many thousands of comments is slow.** One with 11,800 took about 10 seconds to open, and a new comment sometimes hadn't shown half a minute later.
- **The silence binds a painter only in their own thread.** They can still talk in the room, in a classmate's thread or in a new thread's title. They can also read a discussion, and then open a second thread about the same painting.
- **Whoever can read the server's disk can read the seals.** Whoever can look inside a browser's storage can read a half-written statement there, even after its painter's session has ended. So sign out on a shared computer.
- **Stet's pages are experimental,** and this one has only been tried in Chromium.

## What's proved, and what's only tested
A proof covers every input, and a test covers those that it tries. These commands run both. The tests need Chromium too, and one script needs Python 3.

    stet prove
    stet test --scripts

### Secrets
It's proved that only their owner can read a seal or a classmate's words before the reveal, and that the whole studio can afterward. Only its painter can ever read a notebook. No query hints at any of these, even to an admin, and none tells anything to someone who's waiting to be let in. That covers the thirteen queries in src/secrecy.stet, which are all but your own account and the People list. The one that offers crits for a move is covered through the function that it calls.

It's only tested that no change, reply to a change or photo gives a secret away. The same goes for keeping visitors and disabled accounts out, keeping photos from those who wait, and showing email addresses, rolls and the grid only to tutors. How long a reply takes isn't checked.

### The seal and the silence
It's proved that a seal is saved as it was sent and never changes, and that only a tutor who didn't paint it ends a silence, once. Until then the painter can't add or remove a comment in their thread, or reword anyone's name. They can withdraw only a silent thread that has never had words or a comment. A classmate's words have to come from the thread's list, which only a tutor writes. They're accepted during the silence, unless a crit's stage or roll rules that out, and never change after it.

That three words are different ones is checked on every call. That the word list has no two words that read the same is only tested.

### The results
It's proved that a thread's results are withheld until the reveal, and count each classmate who chose once. A sealed word came across exactly when at least half of them picked it, and at least one did. The missed and unprompted words are right too, and a crit's summary and a painter's page add up rightly the results that they're given.

Which paintings those two are given, and that they list no word twice, are only tested.

### Crits and moves
It's proved that only a tutor runs a crit, that its stages go in order, and that nobody responds before it begins. Only those on its roll hang or choose, and nobody gets a second seal once it has begun. Closing it ends all its silences at one moment. A take-down bars nobody from an open crit unless the page says that the tutor was warned. A move is accepted exactly when NOTES.md's conditions hold, and changes nothing that's in the thread. The next painting in a walk is the nearest that needs the student's words.

It's only tested that the page reports a warning just when it showed one, and that only students are put on a roll. The same goes for the hanging order, the crits that are offered for hanging or for a move, where a walk starts, and which paintings need words. That a roll has 2 to 60 different people is checked on every call.

### Comments and pins
It's proved that anyone in the studio but a silent painter can post, unless they've reached a quota or the thread's crit hasn't begun. Nobody goes over the quotas on comments or on silent threads. A comment is saved as it was sent, in its author's name and seat, and only they or a tutor removes it. A pin's number never changes, and a new one is higher than any that its thread had before. The rows of a thread that's taken down all go with it.

It's only tested that a reply or a pin is accepted, that pins count up from 1, and that those from an earlier release keep their numbers. It's also only tested that a thread's photo goes with it, and that its text has left the server's files two days later. That no two of a thread's pins share a number is checked on every call.

### The page
Two things are proved. No screen seals without a photo until it has asked a question and been told yes, and none signs out without first running the code that erases the spare copy of a half-written statement.

Everything else on the page is only tested, including what that question says, that the erasing leaves nothing, the names beside comments and words, and what each list has and in what order. The same goes for keeping a half-written statement through "Hang it in …" or the end of a session. Following that link while a photo is still being prepared has only been tried by hand, since a scene always waits for the photo.

### What the proofs leave out
- They don't rule out a call that crashes or never answers, and they trust Stet's store and its sign-in.
- They take each person's role as given. That only a tutor lets someone in, and only an admin gives out roles, is only tested.
- Several rely on the server's counts of a person's silent threads and comments, and of a crit's paintings. Those counts are only tested, and so are the limits' numbers, such as 30 silent threads or six words.
- They don't cover rows that an earlier release saved. In particular, a comment that was removed before threads remembered it doesn't stop a withdrawal.
- They mostly say what can't happen. That people can open, hang or withdraw a thread, set up a crit and so on, and that each refusal says why, is only tested. src/model.tests and src/crit_model.tests play generated steps beside plain models of the rules.
- Races, lost replies, crashes and restarts are only tested.

## The code
Start at src/state.stet, which has the data, and src/access.stet, which says who may see and do what. Every change has to pass the rules in src/rules.stet and src/crit_rules.stet. Most other files in src/ export what the screens in site/src/ call, and AGENTS.md says how to work on them. After you change a type that's saved, run `stet accept`.

site/src/hand_over.stet and site/src/spare_drafts.stet rely on some things that Stet's drafts don't document, and say where. Look there first if a new Stet loses a half-written statement.

The page uses Stet's look, data_table, zoomable, uploads, dialog, menus, toasts, relative_time, avatar and icons, and combobox's MultiSelect for a roll. It leaves MultiSelect for words, since choosing three words means weighing the whole list at once, and not searching it. It leaves the combobox for picking a crit to move into as well, since a painter seldom has more than one or two. The tutor's grid is a data_table without its `grid` part, which is for editing cells.

## Putting it online
Run `stet release --verify --target x86_64-linux-gnu`. Without Stet's extra tools, it still builds the release, and says that it isn't verified. Ship everything in out/, and start out/main with these settings.
- HOST=0.0.0.0 serves other machines, and PORT is 8080 by default. HOSTS lists the names that people call it by, separated by commas, such as notes.example.com or a router's nas.lan or nas.fritz.box. The server refuses any other, apart from an address or a local name such as localhost.
- STET_BEHIND_PROXY=https says that a proxy in front of it handles TLS. With no proxy, as on a local network, set it to `none`. Passwords and cookies then travel unencrypted.
- DATA is the folder that it saves in, which has to be on a disk that lasts. After the first start, set DATA_THERE=1, so that it won't start empty if that disk is missing.
- ADMIN_EMAIL and ADMIN_PASSWORD add an admin. The server starts without them, but on new data nobody could then let anyone in. Use an address that's yours, since its mail can reset the password. If no admin can sign in, a new address adds another.
- SMTP is the mail relay's HOST:PORT, and SMTP_LOGIN is user:password@HOST if it needs a login. MAIL_FROM is the sender's address, and SITE_URL is where a mail's links lead.

### Backups and upgrades
Never copy DATA with cp while the server is running. With a full copy of Stet, `stet deploy docker` adds a Dockerfile and out/backup, which is run as `out/backup --from FOLDER --to NEW_FOLDER`. The copy of Stet that this was written with lacks that tool, so it hasn't been tried here.

Without it, stop the server, and copy the whole folder with `cp -a`. To restore, start the server with DATA set to that copy. A copy has every seal, and brings back the passwords and sessions of its day, so guard it as you do the server.

This release opens an earlier one's data, and numbers any pins that have no saved number as it starts. A release from before pins' numbers, moves or crits refuses to start on data that has one. So take a backup first if you may want to go back.
