# The Painter Stays Silent

A written studio critique. A student opens a thread about a painting, and seals a statement and three words from the tutor's list. Classmates choose three words of their own and discuss the work, pointing to spots on its photo, while the painter reads and keeps private notes. When the tutor ends the silence, everyone sees which intentions came across, which were missed and what people saw unprompted, and the painter may reply. Each painter's page adds that up across their work.

For a whole class, a tutor sets up a crit with a roll of students. Each hangs one painting, and once the tutor begins it they walk round choosing words, while the tutor watches a grid of who has chosen. Closing the crit ends its silences together, and its page adds up the results. A silent thread that was opened outside its crit can be moved in, by its painter or a tutor.

NOTES.md has the rules, and the questions that the owner has settled.

## Starting it

    ADMIN_EMAIL=you@example.com ADMIN_PASSWORD=a-long-password stet run --watch

Open http://127.0.0.1:8081 and sign in. You're the first tutor, and are called "Admin" until you rename yourself under People. Write the word list, or start from the suggested one. Students create their own accounts, with a code that `stet run` prints in place of mailing it, and you let them in under People. Admins also make other tutors, and can demote or disable each other.

The server starts without those two settings too, but then nobody can let anyone in. It needs Node 22.15 or later to test or to watch, and Python 3 for one of the scripts.

    stet test --scripts    # runs the tests, and opens the built page in Chromium
    stet prove             # proves the claims
    stet accept            # records the saved types, after they change

## What's proved
The proofs are about the server, apart from the two that are listed last. They don't rule out a call that crashes or never answers. They trust Stet's store and its sign-in, and take each person's role as given: who can let a student in, or make a tutor, is only tested.

**Of every change that the server can save** (src/rules.stet):
- A thread is opened by a student in their own name, silent and sealed, with words from the tutor's list, or from its crit's.
- A seal never changes, and nor does a thread's painter, label, photo or list. Only a tutor who didn't paint it ends its silence, once.
- During the silence, the painter doesn't add or remove a comment in their thread, or reword anyone's name, even as a tutor. Nobody posts in another's name or rewrites a comment, and only its author or a tutor removes one. A comment is saved with the seat that its author has in that thread.
- A comment that points to a spot is saved with a pin's number, which never changes, and goes only with the comment. A new pin's number is higher than any that its thread had before.
- Only a classmate chooses words, for themselves, from the thread's list, and before the reveal. They stay for as long as the thread does.
- Only a tutor takes a thread down, or its painter while it's silent and has never had words or a comment, even one that's been removed. The rows of its seal, words, comments, pins and notebook go with it.
- Only a tutor changes the word list or a name that has been given, and only the painter writes in their notebook.
- Nobody goes over the quotas on silent threads and comments.

**Of every change to a crit or its paintings** (src/crit_rules.stet):
- Only a tutor sets up a crit, and it takes the studio's list, of at least six words. Its title, brief and list never change. Only a tutor deletes one, and only if it has no paintings.
- A crit goes from hanging to looking to closed, and begins only with a painting. Only a tutor who isn't silent in it moves it on or changes its roll, and the roll of a closed one never changes.
- A painting is hung or moved in only if its painter is on the roll. A painter has one up at most, and it has the crit's list.
- Only a student on the roll chooses words.
- Nobody chooses words, comments or ends a silence before the crit begins.
- Once it has begun, no student gets a second seal in it. Nobody withdraws, and a painter whose thread is taken down can't hang or move in another. Nobody else is barred.
- A closed crit has no silent painting.
- Only its painter or a tutor moves a thread into a crit, while it's silent, and only once. It never moves out, or from one crit to another.
- A move leaves the thread's label, photo, seal, words, comments and notebook as they were. It brings no words or comments into a crit that hasn't begun, and no words from anyone off the roll.

Several proofs, here and below, rely on the server's own counts of a person's silent threads and comments, and of the paintings in a crit. That those counts are right is only tested. So are the limits' numbers, such as 30 silent threads or six words.

The rules don't cover rows that an earlier release saved. In particular, a comment that was removed before threads remembered it doesn't stop a withdrawal.

**Of what's accepted, and what it saves** (the claims on the mutations):
- A classmate's words from the thread's list are accepted during the silence, and saved as they were sent. In a crit, it has to have begun and they have to be on its roll.
- A tutor can end the silence on someone else's painting, unless its crit hasn't begun.
- A tutor who isn't silent in a crit can begin it once it has a painting, and close it after that. Closing ends its remaining silences at one moment, and changes no other thread's time of reveal.
- Anyone in the studio but a silent painter can post a comment, unless they've reached a quota or the thread's crit hasn't begun. That a reply, or one that points to a spot, is accepted is only tested. Any that's accepted is saved as it was sent.
- A take-down bars nobody from a crit that's still open, unless the page says that the tutor was warned. A tutor's take-down of someone else's thread is refused for no other reason, and one that's refused changes nothing. That the page says so just when its confirmation had the warning is only tested.
- If a thread is opened, its seal has the statement and the words that were sent, and it's in the crit that was named. That a student can open one is only tested.
- A move puts the thread in the crit that was named, and changes nothing else in the studio. One that's refused changes nothing. A move is accepted exactly when all of these hold, whatever the seal says:
  - Its painter or a tutor asks, and the thread is silent and outside any crit.
  - The painter could hang there: they're a student on the roll, have no painting in it and aren't barred, and the crit hasn't closed.
  - The thread has the crit's word list, and everyone who has chosen words for it is on the roll.
  - The crit has begun, or the thread has no words or comments.

**Of secrets** (src/access.stet, src/main.stet and src/secrecy.stet):
- A saved seal, or a classmate's saved words, can be read only by their owner until the reveal, and then by the whole studio. A notebook can only ever be read by its painter.
- No query hints at them. During the silence, anyone else gets the same reply or the same refusal, whatever the painter has sealed and whichever words a classmate has chosen. That includes tutors and admins. The same goes, at any time, for whether a painter has a notebook and what's in it.
- Someone who's waiting to be let in is refused by each query, just as they would be by an empty studio.
- The seal that a thread shows is its own, and it's shown after the reveal. The words that are listed for a classmate are theirs.

"Query" here means the thirteen that are listed in `Query` in src/secrecy.stet, which are all but the two about accounts: your own, and the People list. The one that offers crits for a move is covered through `destinations_in`, which it only calls. That a secret isn't copied somewhere public as it's saved, or given away by a change's reply or by a photo, is only tested. How long a reply takes isn't checked.

**Of the results** (src/results.stet, src/comparison.stet, src/wall.stet and src/summary.stet):
- A thread's results, on its own screen or on its card, are withheld from everyone during the silence, and given to anyone in the studio after it.
- They count each classmate who chose words in that thread once, and nobody else.
- A sealed word came across exactly when at least half of those classmates picked it, and at least one did. The other sealed words were missed, every other listed word that was picked is unprompted, and each count is right.
- A crit's summary and a painter's page count each word rightly in the results that they're given. They leave out a painting for which nobody chose, count a word as unprompted only if at least half picked it, and list a word unless it has three zeros. Which paintings they're given, and that no word is listed twice, are only tested.

**Of walking round** (src/walk.stet): the next painting is the nearest that needs the student's words, going forward and wrapping round, and there's none only if none does. Which paintings need them, and where the walk starts, are only tested.

**Of the page** (site/src/app.stet): no screen seals without a photo until it has asked a question and been told yes, and none signs out without first running the code that erases the spare copy of a half-written statement. What the question says, and that the erasing leaves nothing, are only tested.

## What's only tested
- That people can do the rest of what they're allowed to, such as opening, hanging or withdrawing a thread or setting up a crit, and that each refusal says why. src/model.tests and src/crit_model.tests play generated steps on the server and on plain models of the rules.
- That a moved thread goes last in hanging order, and that the crits which are offered for a move or for hanging are the right ones.
- That pins count up from 1, that the number on the page is the one that's saved, and that pins from an earlier release keep the numbers that they showed (src/pins.tests and test/old_pins.py).
- That a half-written statement goes along with "Hang it in …", outlasts a session, and is erased at a sign-out or at someone else's sign-in. src/typing_model.tests plays generated steps of those.
- That only a tutor lets someone in, and that only an admin gives out roles.
- That the name beside a comment or a classmate's words is the right person's.
- That only students are put on a roll, and that only tutors see a roll or the grid.
- That no mutation or other route gives a secret away, and that only tutors see email addresses. Tests play a scene twice with different secrets, and compare what a classmate, a tutor, an admin and a visitor are sent.
- That visitors and disabled accounts see nothing of the studio, and that someone who's waiting gets no photo.
- That a thread's photo is deleted when it's taken down, and that its text has left the server's files two days later.
- That the word list has no two words that differ only in case, spacing, hidden marks or ligatures.
- Races, lost replies, crashes and restarts (src/mishaps.tests, and the tests of a crit's stages and of moves).
- Everything else on the page, which threads the wall, a crit and a painter's page list, and the order of each list. src/whole_crit.tests and src/whole_crit_with_moves.tests follow the owner's cases for crits and for moves.

That three words are three different ones, that a roll has 2 to 60 different people, and that no two of a thread's pins share a number are checked on every call.

The app can't stop a painter from talking in the room or in someone else's thread, or from opening a second thread about the same painting (the owner has accepted that, as NOTES.md records). Whoever can read the server's disk can read the seals. Whoever can look inside a browser's storage can read a half-written statement that's kept there, even after its painter's session has ended, so sign out on a shared computer.

## The code
Start at src/state.stet, which has the data, and src/access.stet, which says who may see and do what. Most other files in src/ export what the screens in site/src/ call. src/studio.tests sets up the tests' scenes.

The forms that seal keep their typing with Stet's drafts. Stet can't erase those at a sign-out without also erasing them when a session ends, so site/src/spare_drafts.stet keeps a copy for that case.

The page uses Stet's look, data_table, zoomable, uploads, dialog, menus, toasts, relative_time, avatar and icons, and combobox's MultiSelect for a roll. It leaves MultiSelect for words, since choosing three words means weighing the whole list at once, and not searching it. It leaves the combobox for picking a crit to move into as well, since a painter seldom has more than one or two. The tutor's grid is a data_table without its `grid` part, which is for editing cells.

## Putting it online
Stet's pages are experimental, and `stet doc KNOWN.pages` lists their known bugs.

This release opens an earlier one's data, and saves its pins' numbers as it first starts. An earlier release refuses to start on data that has any such number, or a move or a crit if it's from before those. So take a backup first if you may want to go back.

For a hosting service, run `stet release --verify --target x86_64-linux-gnu` and then `stet deploy docker`, which adds a Dockerfile and out/backup. Ship everything in out/, and give it these settings. `stet doc DEPLOY BACKUPS` has the rest.
- HOST=0.0.0.0 serves other machines, and PORT is 8080 by default. HOSTS lists the names that people call it by, separated by commas, such as notes.example.com or a router's nas.lan or nas.fritz.box. The server refuses any other, apart from an address or a local name such as localhost.
- STET_BEHIND_PROXY=https says that a proxy in front of it handles TLS. With no proxy, as on a local network, set it to `none`. Passwords and cookies then travel unencrypted.
- DATA is the folder that it saves in, which has to be on a disk that lasts. After the first start, set DATA_THERE=1, so that it won't start empty if that disk is missing. Back it up with `out/backup --from FOLDER --to NEW_FOLDER`, and never with cp.
- ADMIN_EMAIL and ADMIN_PASSWORD add an admin. Use an address that's yours, since its mail can reset the password. If no admin can sign in, a new address adds another.
- SMTP is the mail relay's HOST:PORT, and SMTP_LOGIN is user:password@HOST if it needs a login. MAIL_FROM is the sender's address, and SITE_URL is where a mail's links lead.
