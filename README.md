# Four Chairs and an Audience

This is a web app for holding a panel discussion in writing. A host opens a topic with four chairs, and only the people in those chairs can post. Everyone else reads along, and can line up for a chair. The person at the front takes an empty chair, or else replaces whoever has sat longest, once that person has posted twice or had a day. *First-timers*, who haven't yet sat in that discussion, go ahead of those who have.

SPEC.md is the brief, and NOTES.md has the detailed rules.

## Try it
You need Stet, and Node 22.15 or later. Start the server from this folder:

    stet run --watch

1. Open http://127.0.0.1:8081, and press "Create an account". Enter the email `ann@example.com`, the name `Ann` and the password `a-password`, and press "Join". The server prints its mail instead of sending it, so copy the code from your terminal, and press "Join" again.
2. Press "Open a topic", enter `Ban cars?`, and press "Set out the chairs".
3. Press "Take chair 1". Type something under "Your post" and press "Post", and then do that once more. Ann has now had her turn.
4. Press "Sign out", and create an account for Bo in the same way, with `bo@example.com`. Open "Ban cars?", and press "Take chair 2". Do the same for Cy and Di, who take chairs 3 and 4.
5. Sign out, create an account for Ed, and open "Ban cars?". Press "Take Ann’s chair".

Ed is now in chair 1, and the transcript ends with "Ed takes chair 1 from Ann".

## Keeping the line moving
When someone is at the front and a chair is ready, they're *called*, and they get an email if they don't sit within two minutes. Once their *call* has run for ten minutes, the host or staff can *skip* them, which puts them out of the line.

The host chooses whether calls last 15 minutes, 2 hours or 24 hours, or have no limit. A call that runs out *lapses*, which also puts its person out of the line. They then have 24 hours to *take their place back*, which they can do once in a discussion.

Someone who expects to be away can tick "Seat me when it's my turn". That's a *request*, and the server then seats them itself.

Readers can also applaud, draft a post while they're in line, and see what's new since their last visit. Anyone can create an account, unless share/joining.stet says otherwise. Staff can do all that a host can, edit any topic, and invite, rename and disable members. Admins give roles, and can demote, rename or disable each other.

## Limits
- A post can have 3,000 characters, an introduction 1,000, and a topic or a search 120. A search reads every topic, which takes about 0.2 s for 20,000 long ones.
- In a calendar day (UTC), each member, staff included, may open 10 topics, join a line 100 times and write 200 posts, over all discussions. The first two posts of a sitting count, but are never refused.
- The rules and the limits go by account, and new accounts aren't limited. So someone with two accounts is two people, with two allowances.
- A draft is kept only in the browser where it was typed. It outlasts the end of a session and a reset of its author's password. Signing out erases it, and so may another person's signing in on that browser.
- Each paragraph runs in the direction of its own first letter, both where it's shown and where it's typed. So a Hebrew paragraph that begins with an English word runs from left to right.
- From the audience, a press of "Take chair" that loses a race leaves its person in line, and their offer of a place back is gone.
- A post that was on screen for under two seconds, or just before the connection dropped, can still count as new, even to its author.
- A call's email is dropped if the mail relay is down for over three days.

## What's proved
`stet prove` shows that no change which the server saves can break these rules. src/rule_list.stet has the whole list.
- Only someone who has a chair can post. No chair holds two people, and nobody holds two chairs.
- Only the person at the front takes a chair, from their own account or by their own request, and nobody is replaced before they've had their turn.
- First-timers stay ahead of those who have sat. Otherwise the line keeps its order, except for a place that's taken back once, within 24 hours of a lapse.
- Going by a call's saved times, nobody is skipped before it has run ten minutes, and it doesn't lapse before it has run its length. Neither happens within ten minutes of the server's start.
- The transcript records every change of chair, and no move that didn't happen. A post's words never change, and only its author, the host or staff can remove it.
- Only the host or staff can skip someone, reword a topic, set how long calls last or close a discussion. Closing is for good, and nobody gets past a daily limit.

It also proves that every reader is sent who is really in each chair, the real order of the line and whose chair is next (src/stage.stet), and that each move there does what was shown (src/promises.stet). For example, the person shown at the front can take the chair that's shown as next, as soon as it's shown as ready.

The proofs end at the server's replies, and know whose account made a move but not which button was pressed. They take the store, the sign-in and the clock on trust, assume that the code doesn't panic, and don't cover rows that an earlier release saved. They know of an outage only by the start that ends it. The sum that times a call is proved never to run ahead, but that the saved times follow it is only checked, on every save.

## What's only tested
`stet test` runs the tests, and with `--scripts` those in test/ too. The tests of layout need Chromium. These things are tested, and not proved:
- The page shows the right things, and keeps drafts. Nobody's writing covers or reorders another's, which is measured in Chromium alone, with the fonts that it has.
- The line does move. Seatings by request and lapses come on time, each start is noted, a call pauses and ends when it should, and a lapse brings a second chance. Random moves, waits and outages are compared with a plain model.
- Races, lost replies, crashes and restarts neither lose a saved move nor repeat one.
- The transcript's pages, the lobby, the emails, what counts as new, and the words of each refusal are right.
- A valid edit, closing, removal, renaming or applause is accepted, and hidden characters in a name or a topic are found.
- Visitors can't read, only staff see email addresses, and nobody can tell who applauded or how far someone else has read.
- A long transcript, line or search can't stall the server.

## Reading the code
The server is in src/. Start with src/floor.stet, which is the chairs and the line, and src/chairs.stet, which has the moves. src/state.stet has the saved data, and src/access.stet says who may do what. src/cues.stet says who is called, src/call_times.stet says when they can be skipped or lapse, and src/alarms.stet makes the moves that nobody presses for. The page is in site/src/, where discussion_screen.stet is the main screen. AGENTS.md says what to keep in mind when you change it.

The page uses Stet's look, dialogs, tabs, avatars, icons and relative times. It leaves out extra/data_table, since the line has an order that nobody may sort, the lobby is cards, and the People screen is the starter's list. It has no menus, tooltips or shortcuts, since its few actions all fit as labeled buttons, and no toasts, since each result shows in place.

## Putting it online
Stet's pages are experimental, and `stet doc KNOWN.pages` lists their known bugs.

For a hosting service, run `stet release --verify --target x86_64-linux-gnu` and then `stet deploy docker`, which adds a Dockerfile and out/backup. Ship everything in out/, and give it these settings. `stet doc DEPLOY BACKUPS` has the rest.
- HOST=0.0.0.0 serves other machines, and PORT is 8080 by default. HOSTS lists the names that people call it by, separated by commas, such as notes.example.com or a router's nas.lan or nas.fritz.box. The server refuses any other, apart from an address or a local name such as localhost.
- STET_BEHIND_PROXY=https says that a proxy in front of it handles TLS. With no proxy, as on a local network, set it to `none`. Passwords and cookies then travel unencrypted.
- DATA is the folder that it saves in, which has to be on a disk that lasts. After the first start, set DATA_THERE=1, so that it won't start empty if that disk is missing. Back it up with `out/backup --from FOLDER --to NEW_FOLDER`, and never with cp.
- ADMIN_EMAIL and ADMIN_PASSWORD add an admin. Use an address that's yours, since its mail can reset the password. If no admin can sign in, a new address adds another.
- SMTP is the mail relay's HOST:PORT, and SMTP_LOGIN is user:password@HOST if it needs a login. MAIL_FROM is the sender's address, and SITE_URL is where a mail's links lead. To try a built server without a relay, set SMTP=log.
