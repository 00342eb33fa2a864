#!/usr/bin/env python3
"""Fills the longest list that an evening can hold, on the built server, and reads it back.

That's twelve hours, one minute for the bride, and 719 guests who each ask for the largest of five
sizes, so every one of them is stepped down four times, and then one leaves. It does nearly the same
with a sitting under way, catches up on such a list, reopens one that a latecomer has left, and then
sends the longest text that a request can hold.
"""
import copy
import datetime
import json
import time
import urllib.error

from built_server import Person, running

GUESTS = 719
LONGEST_TEXT = "é" * 900_000  # Accents are the slowest to compare, and a body is at most 2 MB.
SIZES = ["tiny", "small", "medium", "large", "grand"]


def longest_setup():
    date = datetime.date.today() + datetime.timedelta(days=7)
    return {
        "party": {"bride": "Salma"},
        "evening": {"date": str(date), "starts": "12:00", "ends": "00:00", "zone_name": "UTC"},
        "bride_minutes": 1,
        "sizes": [
            {"size": size, "is_offered": True, "name": size, "minutes": rank + 1}
            for rank, size in enumerate(SIZES)
        ],
    }


def refusal_of(person, export, **arguments):
    try:
        person.call(export, **arguments)
    except urllib.error.HTTPError as refusal:
        return json.load(refusal)["message"]
    raise AssertionError(f"{export} was accepted")


def night_joined_by(guest, host):
    night = host.call("nights/create", setup=longest_setup())
    code = host.call("guests/list", id=night)["invitation_code"]
    guest.call("invitations/accept", id=night, code=code)
    return night


def add_guests(host, night, count):
    for number in range(1, count + 1):
        host.call("hosting/add_by_name", id=night, name=f"Guest {number}", size="grand")


def order_of(host, night):
    return host.call("nights/page", id=night)["whole"][0]


def sittings_of(host, night):
    return order_of(host, night)["sittings"]


def guests_minutes(host, night):
    return [sitting["minutes"] for sitting in sittings_of(host, night)[1:]]


def fill_the_evening(log):
    host, guest = Person("hind", log), Person("amal", log)
    night = night_joined_by(guest, host)
    add_guests(host, night, GUESTS - 1)
    guest.call("turns/reserve", id=night, size="grand")

    began = time.monotonic()
    turn = guest.call("nights/page", id=night)["own"]["turn"]
    print(f"the last guest's page took {time.monotonic() - began:.3f} s")
    assert (turn["place"], turn["span"]["starts"]) == (GUESTS, "23:59:00"), turn
    assert turn["henna"]["design"]["size"] == "tiny", turn

    refusal = refusal_of(host, "hosting/add_by_name", id=night, name="One too many", size="tiny")
    assert "The evening is full" in refusal, refusal

    began = time.monotonic()
    guest.call("leaving/leave", id=night)
    print(f"leaving took {time.monotonic() - began:.3f} s")
    assert guest.call("nights/mine") == []
    assert guests_minutes(host, night) == [2] + [1] * (GUESTS - 2)


def move_the_guest_in_the_chair(log):
    """Her five minutes are spared while the rest are trimmed to one, until she's moved last."""
    host, guest = Person("zhor", log), Person("badia", log)
    night = night_joined_by(guest, host)
    guest.call("turns/reserve", id=night, size="grand")
    host.call("hosting/make_final", id=night, seen=sittings_of(host, night))
    host.call("order/set_done", id=night, number=0, is_done=True)
    for _ in range(GUESTS - 5):
        host.call("hosting/add_by_name", id=night, name="BADIA", size="grand")
    assert guests_minutes(host, night) == [5] + [1] * (GUESTS - 5)

    began = time.monotonic()
    host.call("hosting/set_size", id=night, number=1, size="grand")
    refusal = refusal_of(host, "hosting/set_size", id=night, number=1, size="large")
    print(f"choosing her size twice took {time.monotonic() - began:.3f} s")
    assert refusal == "She would get only “small”." and guests_minutes(host, night)[0] == 5, refusal

    began = time.monotonic()
    addresses = host.call("namesakes/addresses", id=night)
    host.call("hosting/move_turn", id=night, number=2)
    host.call("hosting/move_turn", id=night, number=1, agreed="resizes")
    print(f"the addresses and two moves took {time.monotonic() - began:.3f} s")
    assert [address["email"] for address in addresses] == ["badia@example.com"], addresses
    assert sorted(guests_minutes(host, night))[-6:] == [1, 1, 2, 2, 2, 2]


def catch_up_the_longest_list(log):
    """Every other guest has sat out of turn, and each size has the longest name that it can."""
    host = Person("nour", log)
    start = datetime.datetime.now(datetime.timezone.utc) - datetime.timedelta(minutes=5)

    def clock(minutes):
        return f"{start + datetime.timedelta(minutes=minutes):%H:%M}:00"

    setup = longest_setup()
    setup["evening"].update(date=str(start.date()), starts=clock(0), ends=clock(710))
    for size in setup["sizes"]:
        size["name"] = "🌿" * 40
    night = host.call("nights/create", setup=setup)
    add_guests(host, night, 709)
    for number in range(0, 710, 2):
        host.call("order/set_done", id=night, number=number, is_done=True)

    began = time.monotonic()
    plan = {"begins": clock(360), "ends": clock(710)}
    refused = host.call("catching_up/preview", id=night, plan=plan)["refused"]
    assert refused["earliest_end"] == clock(715), refused
    plan["ends"] = clock(720)
    shown = host.call("catching_up/preview", id=night, plan=plan)["fits"]
    host.call("catching_up/confirm", id=night, plan=plan, seen=shown["basis"])
    order = order_of(host, night)
    print(f"two previews, catching up and the order took {time.monotonic() - began:.3f} s")

    assert [guest["number"] for guest in shown["resized"]] == [3, 5, 7, 9, 11], shown["resized"]
    numbers = [sitting["number"] for sitting in order["sittings"]]
    assert numbers == [*range(0, 710, 2), *range(1, 710, 2)]
    assert (order["lost"]["after"], order["lost"]["minutes"]) == (354, 5), order["lost"]
    assert order["finish"] == {"at": clock(720), "minutes_over": 0}, order["finish"]
    assert order["break_until"] == clock(360), order["break_until"]


def reopen_the_longest_list(log):
    """A latecomer is given the last minute, is ticked off by mistake, and leaves."""
    host, guest = Person("ghita", log), Person("fatima", log)
    night = night_joined_by(guest, host)
    add_guests(host, night, GUESTS - 1)
    host.call("hosting/make_final", id=night, seen=sittings_of(host, night))
    began = time.monotonic()
    guest_id = host.call("guests/list", id=night)["guests"][0]["id"]
    host.call("hosting/add_joined", id=night, guest_id=guest_id, size="grand")
    print(f"adding a latecomer took {time.monotonic() - began:.3f} s")
    assert guest.call("nights/page", id=night)["own"]["turn"]["place"] == GUESTS

    host.call("order/set_done", id=night, number=GUESTS, is_done=True)
    guest.call("leaving/leave", id=night)
    host.call("order/set_done", id=night, number=GUESTS, is_done=False)
    marked = [sitting["number"] for sitting in sittings_of(host, night) if sitting["has_left"]]
    assert marked == [GUESTS], marked

    began = time.monotonic()
    host.call("hosting/reopen", id=night)
    print(f"reopening took {time.monotonic() - began:.3f} s")
    assert guests_minutes(host, night) == [2] + [1] * (GUESTS - 2)

    saved = host.call("nights/setup_of", id=night)
    edited = copy.deepcopy(saved)
    edited["sizes"][4]["is_offered"] = False
    edited["sizes"][3]["minutes"] = 6
    refusal = refusal_of(host, "nights/update", id=night, change={"was": saved, "now": edited})
    assert "would take the place of" in refusal, refusal
    edited["sizes"][3]["minutes"] = 5
    began = time.monotonic()
    host.call("nights/update", id=night, change={"was": saved, "now": edited})
    print(f"dropping everyone's size took {time.monotonic() - began:.3f} s")


def seconds_for(person, export, arguments):
    """The best of three tries, whether the call is accepted or refused."""
    tries = []
    for _ in range(3):
        began = time.monotonic()
        try:
            person.call(export, **arguments)
        except urllib.error.HTTPError as refusal:
            assert refusal.code < 500, (export, refusal.code)
        tries.append(time.monotonic() - began)
    return min(tries)


def with_one_long_text(value):
    """Yields a copy of the value for each text inside it, with that one as long as can be."""
    if isinstance(value, str):
        yield LONGEST_TEXT
    elif isinstance(value, dict):
        for key, part in value.items():
            yield from ({**value, key: long} for long in with_one_long_text(part))
    elif isinstance(value, list):
        yield from ([long] + value[1:] for long in with_one_long_text(value[0]))


def send_the_longest_text(log):
    host = Person("rim", log)
    night = host.call("nights/create", setup=longest_setup())
    # Looking up an id does little but read the request, so this allows for a slow machine.
    allowed = 0.1 + 10 * seconds_for(host, "nights/one", {"id": LONGEST_TEXT})
    for export, arguments in {
        "nights/zones_matching": {"words": "casa"},
        "namesakes/addresses": {"id": night},
        "nights/create": {"setup": longest_setup()},
        "invitations/open": {"id": night, "code": "a guess"},
        "invitations/accept": {"id": night, "code": "a guess"},
        "guests/name_artist": {"id": night, "guest_id": "nobody"},
        "guests/remove": {"id": night, "guest_id": "nobody"},
        "leaving/leave": {"id": night},
        "hosting/add_by_name": {"id": night, "name": "Zhor", "size": "tiny"},
        "hosting/add_joined": {"id": night, "guest_id": "nobody", "size": "tiny"},
    }.items():
        for long_arguments in with_one_long_text(arguments):
            took = seconds_for(host, export, long_arguments)
            assert took < allowed, f"{export} took {took:.2f} s, and {allowed:.2f} s is allowed"


with running() as log:
    fill_the_evening(log)
    move_the_guest_in_the_chair(log)
    catch_up_the_longest_list(log)
    reopen_the_longest_list(log)
    send_the_longest_text(log)
