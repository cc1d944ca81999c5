# Four Chairs and an Audience

A written panel discussion. Only the four people in the chairs can post, and the audience lines up to take over from them in turn. Readers can applaud, draft a post while they wait, see what's new since their last visit, and get an email when their chair is ready. The line keeps moving while people are away, since anyone in it can ask to be seated, and a call that isn't answered can lapse. Someone whose call has lapsed gets one chance to take their place back. SPEC.md is the brief, and NOTES.md has the rules.

    stet run --watch    # serves it at http://127.0.0.1:8081, and prints the mail that it would send
    stet test           # runs the tests, and with --scripts those in test/ too
    stet prove          # proves the rules

The first two need Node 22.15 or later, and the tests of layout need Chromium. Create an account with the code that's printed, and open a topic. To try a built server without a mail relay, set SMTP=log.

Anyone can join, unless share/joining.stet says otherwise. Staff can invite, rename and disable members, edit any topic, skip someone who is absent, change how long calls last, remove posts and close discussions. Admins give roles, and can demote, rename or disable each other.

In a calendar day (UTC), each member may open 10 topics, join a line 100 times and write 200 posts. The first two posts of a sitting count, but are never refused. The limits go by account, so a new account gets a new allowance.

A draft is kept only in the browser where it was typed. It outlasts the end of a session and a reset of its author's password. Signing out erases it, and so may another person's signing in on that browser.

Each paragraph of a post, quote, topic or introduction runs in the direction of its own first letter, both where it's shown and where it's typed. So a Hebrew paragraph that begins with an English word runs from left to right.

Three known limits stay as they are:
- From the audience, a press of "Take chair" that loses a race leaves its person in line, and their offer of a place back is gone.
- A post that was on screen for under two seconds, or just before the connection dropped, can still count as new, even to its author.
- A call's email is dropped if the mail relay is down for over three days.

## What's proved
A *first-timer* hasn't yet sat in that discussion. A *request* is a tick in "Seat me when it's my turn". A *call* is someone's chance to sit, and it counts the time for which they're at the front with a chair ready.

**Every change that the server saves** keeps these rules, whatever code makes it (src/rule_list.stet):
- Only someone who has a chair at that moment can post, and only in their own name and from their own chair.
- There are at most four sitters. No chair holds two people, and nobody holds two chairs, is in line twice, or is in line while seated.
- Only the person at the front can take a chair, and only from their own account or by a request that still stands. All of these rules hold for a seating by request too.
- Only someone in a line can ask to be seated from it, and only for themselves. A request ends when its person is out of the line, and until then only they or staff can end it. Disabling someone ends all their requests (`set_disabled` in src/people.stet).
- Nobody is unseated by another unless all four chairs are taken, they have sat longest, and they have posted twice or have sat for 24 hours. A sitter's count starts at 0, goes up by one with each post of theirs, and never changes otherwise.
- First-timers are always ahead of those who have sat. Otherwise the line changes only when someone joins the back of their group, takes their place back, leaves or sits, when their call lapses, or when the host or staff skip the front.
- Only someone whose own call lapsed in that discussion, less than 24 hours ago, can take their place back. They have to do it themselves, before they next join that line, and can do it only once there. They go to the front of their group, and everyone else stays in line, in the same order.
- Nobody is skipped until their call has counted ten minutes, or within ten minutes of the server's start.
- No call lapses before it has counted its full length, or within ten minutes of the server's start. Only the host or staff can change how long calls last, and only until closing.
- Every sit, stand, lapse, place taken back and closing, and every skip of someone else, is added to the end of the transcript, with the right people, chair and time. None is added that didn't happen, and none can be changed or removed.
- A post's words never change. Only its author, the host or staff can remove it, and the transcript records who did.
- Only the host or staff can reword a topic. Once it has a post, has closed or is marked "Edited by staff", only staff can. Every edit sets that mark, except the host's own before the first post. Nothing else sets it, and nothing clears it.
- Each topic, join and post counts once in its member's day, and no count is given back. Taking a place back is a join. Nobody opens an eleventh topic or joins a 101st time in a day, and a post past the 200th is one of the first two of its sitting.
- Only the host or staff can close a discussion. It's never reopened, and nobody posts, sits, stands, lines up or applauds in it. No call lapses there.
- Nobody applauds their own post, or changes someone else's applause, bookmarks or email setting. Only staff can set someone else's name.
- Every new name and topic has passed the check for hidden characters. Which characters that finds is only tested.

**A call's time is worked out fairly** (`next_cue` in src/cues.stet). It counts only at the front, and only once a chair is ready, so nothing that anyone does makes it jump ahead. Someone who has been out of the line starts from zero. A call that has begun keeps its length, and a new one gets the discussion's setting.

**What the server sends about the chairs and the line** is true for every reader (src/stage.stet): who is in each chair and how often they've posted, the order of the line, who has asked to be seated, how long calls last, where the reader stands, whether and until when they're offered their place back, whose chair is next, and whether it's ready.

**What's sent is what then happens** (src/promises.stet). In an open discussion:
- The person shown at the front can take the chair that's shown as next, as soon as it's shown as ready. Only the person shown as next makes way, and the rest of the line moves up in order. A press from a screen that shows any other chair or person as next is refused.
- A seating by request is accepted on the same terms, and leaves the same chairs and line.
- If the person shown as called has no request, their call doesn't lapse before the time that's shown, or at all if it has no time.
- Only the person shown at the front can be skipped. The host or staff can do that from exactly the time that's shown, which is when the call has counted ten minutes or the server has been up for ten, whichever is later. The transcript records it, even if they skip themselves.
- Anyone in the audience can line up, unless they've reached the daily limit on joins. They have a request only if they ask for one.
- Anyone in line can leave, ask to be seated or take that back. Asking moves nobody.
- Anyone in a chair can stand up, or post up to 3,000 characters, which are saved as they were written. A post is refused only if it's blank, if it replies to a post that's removed or missing, or for the daily limit. That limit never stops the first two posts of a sitting.
- Only someone in the audience who is offered their place back can take it, and only the daily limit on joins stops them. They go ahead of everyone, except that someone who has sat stays behind the first-timers. Their notice and the offer are then gone, and they have a request only if they ask for one.

**Where the proofs stop:**
- They don't say that a line moves. It's only tested that a seating or a lapse happens within five seconds, and that a lapse leaves the notice that a second chance needs.
- A call counts time while the server is down, and they know of an outage only by the start that ends it. So they say nothing of time in which the server ran but couldn't be reached. It's only tested that each start is noted.
- They show whose account joined or left a line, asked, sat, stood up or took a place back, but not which button was pressed. That each button makes only its own move is only tested. From the audience, "Take chair" makes two, a join and then a sit, and the join stands even if the sit is refused.
- They end at the server's replies. Drawing those on the page is only tested, and so are the replies for the transcript and the lobby.
- The rules on skips and lapses go by the call's saved time. That this is never ahead of the fair time, keeps its length and starts afresh when somebody sits down is checked on every save, and not proved.
- It's only tested that someone who is passed by a place taken back gets a whole new call, and that a call survives a pause, keeps its "Called" time and reaches ten minutes no later than it should.
- They assume that the code runs to its end. It's only tested that it doesn't panic, and that an accepted move passes those checks and reaches the disk.
- They're about changes, so they don't check rows that an earlier release saved.
- They take the store, the sign-in and the server's clock on trust, and they're about accounts, so someone with two accounts is two people.

## What's only tested
- All that the page shows. src/screens.tests plays a discussion on seven people's pages, and compares each page with a plain model after every move. It also makes random moves on pages that stay open. src/cues.tests compares calls, emails and skips with that model's stopwatches, after random moves and waits, and src/alarms.tests does so for seatings, skips, lapses, notices and places taken back, with outages too. What the page shows of requests, lapses and second chances, the lobby, dialogs, page links and most of the layout have only examples.
- That a draft and its reply are kept, and shown to nobody else. src/reset.tests tries twenty ways that a reset can go, and src/composer.tests presses and types at random while posts are on their way.
- That nobody's writing covers or reorders another's, in Chromium alone and with the fonts that it has. On each screen that shows any, test/direction.mjs measures the letters of random mixed writing, and test/overlap.mjs compares the pixels of stacked and of ordinary accents.
- Races, lost replies, crashes and restarts. Thirteen chosen races each get dozens of simulated runs or more, and six callers' random, simultaneous moves have to be explained by the model (src/model.tests).
- That a valid request to open, reword or close a discussion, to remove a post or to applaud is accepted.
- That staff can rename exactly those whom they could disable, and that the new name then shows on old posts.
- What counts as new, the emails, the limits on length, and what a refusal says.
- That a long transcript, a long line or a search of many words can't stall the server. A search still reads every topic, which takes about 0.2 s for 20,000 long ones.
- That visitors can't read, that only staff see email addresses, that nobody can tell how far someone else has read, and that only the count of applause shows. The compiler does check that just one function can open a bookmark, and that one is proved to open only its caller's.

## Reading the code
Start with src/floor.stet, which is the chairs and the line. src/state.stet has the saved data, src/rule_list.stet lists its rules, and src/access.stet says who may do what. src/cues.stet times each call, src/alarms.stet makes the moves that nobody presses for, src/second_chances.stet says who may take their place back, and src/allowances.stet has the daily limits. src/promises.stet has only proofs. Most other files in src/ export what the screens in site/src/ call, and site/src/writing.stet draws all that members write.

The page uses Stet's look, dialogs, tabs, avatars, icons and relative times. It leaves out extra/data_table, since the line has an order that nobody may sort, the lobby is cards, and the People screen is the starter's list. It has no menus, tooltips or shortcuts, since its few actions all fit as labeled buttons, and no toasts, since each result shows in place.

## Putting it online
Stet's pages are experimental, and `stet doc KNOWN.pages` lists their known bugs.

For a hosting service, run `stet release --verify --target x86_64-linux-gnu` and then `stet deploy docker`, which adds a Dockerfile and out/backup. Ship everything in out/, and give it these settings. `stet doc DEPLOY BACKUPS` has the rest.
- HOST=0.0.0.0 serves other machines, and PORT is 8080 by default. HOSTS lists the names that people call it by, separated by commas, such as notes.example.com or a router's nas.lan or nas.fritz.box. The server refuses any other, apart from an address or a local name such as localhost.
- STET_BEHIND_PROXY=https says that a proxy in front of it handles TLS. With no proxy, as on a local network, set it to `none`. Passwords and cookies then travel unencrypted.
- DATA is the folder that it saves in, which has to be on a disk that lasts. After the first start, set DATA_THERE=1, so that it won't start empty if that disk is missing. Back it up with `out/backup --from FOLDER --to NEW_FOLDER`, and never with cp.
- ADMIN_EMAIL and ADMIN_PASSWORD add an admin. Use an address that's yours, since its mail can reset the password. If no admin can sign in, a new address adds another.
- SMTP is the mail relay's HOST:PORT, and SMTP_LOGIN is user:password@HOST if it needs a login. MAIL_FROM is the sender's address, and SITE_URL is where a mail's links lead.
