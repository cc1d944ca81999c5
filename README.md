# Four Chairs and an Audience

A written panel discussion. Only the four people in the chairs can post, and the audience lines up to take over from them in turn. Readers can applaud, draft a post while they wait, see what's new since their last visit, and get an email when their chair is ready. SPEC.md is the brief, and NOTES.md has the rules and the open questions.

    stet run --watch    # serves it at http://127.0.0.1:8081, and prints the mail that it would send
    stet test           # runs the tests
    stet prove          # proves the rules

The first two need Node 22.15 or later. Create an account with the code that's printed, and open a topic. To try a built server without a mail relay, set SMTP=log.

Anyone can join, unless share/joining.stet says otherwise. Staff can invite and disable members, remove posts and close discussions. Admins give roles, and can demote or disable each other.

## What's proved
These hold for every change that the server saves:
- Only someone who has a chair at that moment can post, and only in their own name.
- There are at most four sitters. No chair holds two people, and nobody holds two chairs, is in line twice, or is in line while seated.
- Only the person at the front can take a chair.
- Nobody is unseated by another unless all four chairs are taken, they have sat longest, and they have two posts counted or have sat for 24 hours. That each post is counted exactly once is proved for `Floor.count_post`. That posting calls it once is only tested.
- First-timers are always ahead of those who have sat. Otherwise the line changes only when someone joins the back of their group, leaves or sits, or when the host skips the front.
- A post's words never change, and only its author, the host or staff can remove it.
- Nobody posts, sits, stands or lines up in a closed discussion.

`Floor`, which decides each move, is also proved to accept every move that's due, such as the front taking a ready chair. That the move is then saved is only tested. The proofs take the store, the sign-in and the server's clock on trust, and they're about accounts, so someone with two accounts is two people.

## What's only tested
- All that the page shows, including whose chair is next and the order of the line.
- Old screens, races for a chair, lost replies, crashes and restarts. The chairs and the line are also compared with a plain model, over random moves.
- Who may edit a topic or close it, applause, the lobby, what counts as new, and the emails.
- That visitors can't read, that only staff see email addresses, and that nobody can tell how far someone else has read.

## Reading the code
Start with src/floor.stet, which is the chairs and the line. src/state.stet has the saved data and lists its rules, and src/access.stet says who may do what. Most other files in src/ export what the screens in site/src/ call.

The page uses Stet's look, dialogs, tabs, avatars, icons and relative times. It leaves out extra/data_table, since the line has an order that nobody may sort, the lobby is cards, and the People screen is the starter's list. It has no menus, tooltips or shortcuts, since its few actions all fit as labeled buttons, and no toasts, since each result shows in place.

## Putting it online
Stet's pages are experimental, and `stet doc KNOWN.pages` lists their known bugs.

For a hosting service, run `stet release --verify --target x86_64-linux-gnu` and then `stet deploy docker`, which adds a Dockerfile and out/backup. Ship everything in out/, and give it these settings. `stet doc DEPLOY BACKUPS` has the rest.
- HOST=0.0.0.0 serves other machines, and PORT is 8080 by default. HOSTS lists the names that people call it by, separated by commas, such as notes.example.com or a router's nas.lan or nas.fritz.box. The server refuses any other, apart from an address or a local name such as localhost.
- STET_BEHIND_PROXY=https says that a proxy in front of it handles TLS. With no proxy, as on a local network, set it to `none`. Passwords and cookies then travel unencrypted.
- DATA is the folder that it saves in, which has to be on a disk that lasts. After the first start, set DATA_THERE=1, so that it won't start empty if that disk is missing. Back it up with `out/backup --from FOLDER --to NEW_FOLDER`, and never with cp.
- ADMIN_EMAIL and ADMIN_PASSWORD add an admin. Use an address that's yours, since its mail can reset the password. If no admin can sign in, a new address adds another.
- SMTP is the mail relay's HOST:PORT, and SMTP_LOGIN is user:password@HOST if it needs a login. MAIL_FROM is the sender's address, and SITE_URL is where a mail's links lead.
