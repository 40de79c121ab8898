"""Puzzles at the size limits, as drafts and as links."""
import base64, json, random

# Each row lists a phrase's pieces, and its translation has a tag for each.
rng = random.Random(1)
SCATTERED = [rng.sample(range(150), 24) for _ in range(25)]
IN_BLOCKS = [
    [6 * ((row + block) % 25) + at for block in (0, 1, 3, 7) for at in range(6)] for row in range(25)
]
FEW_LONG = [range(24 * row, 24 * row + 24) for row in range(6)]

# A row's roles. The first is the last order to be tried, and every order fits the second.
FOUR_PARTS = [role for role in ("other", "object", "verb", "subject") for _ in range(6)]
ONE_PART = ["other"] * 24
SYNONYMS, FREE_ORDER = {"allows_synonyms": True}, {"has_free_order": True}
PAIRED = {"pairs": [{"phrase": at, "translation": at} for at in range(25)]}

# A name, the rows, their roles, and the rest of the draft.
PUZZLES = [
    ("many short rows", [range(6 * row, 6 * row + 6) for row in range(25)], [], {}),
    ("a few long rows", FEW_LONG, [], {}),
    ("many long rows and many rivals", IN_BLOCKS, [], {}),
    ("many long rows and few rivals", SCATTERED, [], {}),
    ("many long rows with synonyms", SCATTERED, [], SYNONYMS),
    ("pairs whose clashes are too slow to decide", IN_BLOCKS, [], SYNONYMS | PAIRED),
]
PUZZLES_WITH_ROLES = [
    ("long sentences and many rivals", IN_BLOCKS, FOUR_PARTS, {}),
    ("a few long sentences of one part", FEW_LONG, ONE_PART, {}),
    ("long sentences in free order, all paired", SCATTERED, FOUR_PARTS, SYNONYMS | FREE_ORDER | PAIRED),
]


def draft(rows, roles, rest):
    return {
        **rest,
        "phrases": [
            {"id": at, "text": " ".join(f"p{piece}" for piece in row)} for at, row in enumerate(rows)
        ],
        "translations": [
            {"id": at, "text": f"t{at}", "tags": [f"m{piece}" for piece in row], "roles": roles}
            for at, row in enumerate(rows)
        ],
    }


def fragment(rows, roles, rest):
    text = json.dumps(draft(rows, roles, rest))
    return "#puzzle-" + base64.urlsafe_b64encode(text.encode()).decode().rstrip("=")
