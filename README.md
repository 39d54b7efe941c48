# The Painter Stays Silent

A written studio critique. A student opens a thread about a painting, and seals a statement and three words from the tutor's list. Classmates choose three words of their own and discuss the work, pointing to spots on its photo, while the painter reads and keeps private notes. When the tutor ends the silence, everyone sees which intentions came across, which were missed and what people saw unprompted, and the painter may reply. Each painter's page adds that up across their work.

NOTES.md has the rules, and the questions that the brief left open.

## Starting it

    ADMIN_EMAIL=you@example.com ADMIN_PASSWORD=a-long-password stet run --watch

Open http://127.0.0.1:8081 and sign in. You're the first tutor, and are called "Admin" until you rename yourself under People. Write the word list, or start from the suggested one. Students create their own accounts, with a code that `stet run` prints in place of mailing it, and you let them in under People. Admins also make other tutors, and can demote or disable each other.

The server starts without those two settings too, but then nobody can let anyone in. It needs Node 22.15 or later to test or to watch.

    stet test --scripts    # runs the tests, and opens the built page in Chromium
    stet prove             # proves the claims
    stet accept            # records the saved types, after they change

## What's proved
**Of every change that the server can save** (src/rules.stet):
- A thread is opened by a student in their own name, silent and sealed, with words from the tutor's list.
- A seal never changes. All that changes in a thread is that a tutor who didn't paint it ends its silence, once.
- The painter doesn't add or remove a comment in their thread during the silence. Nobody posts in another's name or rewrites a comment, and only its author or a tutor removes one.
- Only a classmate chooses words, for themselves, from the thread's list, and before the reveal. They stay for as long as the thread does.
- Only a tutor takes a thread down, or its painter while it's silent and has no words or comments. Its seal, words, comments and notebook go with it.
- Only a tutor changes the word list, and only the painter writes in their notebook.

**Of secrets** (src/access.stet, src/main.stet and src/secrecy.stet):
- Apart from the rules, only three functions can look inside a saved seal, a classmate's words or a notebook. They give a seal or words only to their owner until the reveal, and a notebook only to its owner.
- The query that shows a thread gives anyone but the painter the same answer during the silence, whatever was sealed.

**Of the comparison** (src/comparison.stet): given the sealed and the chosen words, an intention came across exactly when at least half of those who chose picked it, and at least one did. The other intentions were missed, every other listed word that was picked is unprompted, and each count is right. Gathering those words from the thread is only tested.

## What's only tested
- That people can do what they're allowed to, and that each refusal says why. The rules above would hold of a server that refused everything.
- That no other route gives a secret away. Tests play a scene twice with different secrets, and compare what everyone else is sent.
- That visitors, and people who are waiting, see nothing of the studio.
- Races, lost replies, crashes and restarts (src/mishaps.tests).
- Everything on the page, the order of each list, and the totals on a painter's page.

That only a tutor changes a name, and that three words are three different ones, are checked on every call.

The app can't stop a painter from talking in the room, or in someone else's thread. Whoever can read the server's disk can read the seals.

## The code
Start at src/state.stet, which has the data, and src/access.stet, which says who may see and do what. Most other files in src/ export what the screens in site/src/ call. src/studio.tests sets up the tests' scenes.

The page uses Stet's look, data_table, zoomable, uploads, dialog, menus, toasts, relative_time, avatar and icons. It leaves combobox's MultiSelect, since choosing three words means weighing the whole list at once, and not searching it.

## Putting it online
Stet's pages are experimental, and `stet doc KNOWN.pages` lists their known bugs.

For a hosting service, run `stet release --verify --target x86_64-linux-gnu` and then `stet deploy docker`, which adds a Dockerfile and out/backup. Ship everything in out/, and give it these settings. `stet doc DEPLOY BACKUPS` has the rest.
- HOST=0.0.0.0 serves other machines, and PORT is 8080 by default. HOSTS lists the names that people call it by, separated by commas, such as notes.example.com or a router's nas.lan or nas.fritz.box. The server refuses any other, apart from an address or a local name such as localhost.
- STET_BEHIND_PROXY=https says that a proxy in front of it handles TLS. With no proxy, as on a local network, set it to `none`. Passwords and cookies then travel unencrypted.
- DATA is the folder that it saves in, which has to be on a disk that lasts. After the first start, set DATA_THERE=1, so that it won't start empty if that disk is missing. Back it up with `out/backup --from FOLDER --to NEW_FOLDER`, and never with cp.
- ADMIN_EMAIL and ADMIN_PASSWORD add an admin. Use an address that's yours, since its mail can reset the password. If no admin can sign in, a new address adds another.
- SMTP is the mail relay's HOST:PORT, and SMTP_LOGIN is user:password@HOST if it needs a login. MAIL_FROM is the sender's address, and SITE_URL is where a mail's links lead.
