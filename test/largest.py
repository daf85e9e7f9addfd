#!/usr/bin/env python3
"""Runs the largest declarations that the limits allow through the built server, and kills it."""
from driver import MAX_BOXES, MAX_ITEMS, MAX_ITEMS_PER_BOX, PASSWORD, Server, call, largest_box

SENDERS_PER_PAGE = 50


def senders_on(cora, ship):
    """Yields the specialist's list of senders, page after page."""
    cursor = ""
    while cursor is not None:
        page = call(cora, "GET", f"/consignments/{ship}/senders?from={cursor}")
        yield from page["items"]
        cursor = page["next"]


def fill_and_follow(cora, ship, name, box_count, refusal):
    """Fills a new sender's quota and follows the suggestion. Returns their token and what's sent."""
    token = call(None, "POST", "/join", {"name": name, "password": PASSWORD})["token"]
    for number in range(box_count):
        call(token, "POST", "/boxes", largest_box(ship, number, MAX_ITEMS // box_count), 201)
    assert call(token, "POST", "/boxes", largest_box(ship, 0, 2), 409)["error"] == refusal

    assert call(token, "GET", "/boxes?limit=100")["items"]
    used = call(token, "GET", "/allowance/2027")["used"]
    assert used == {"shipments": 1, "value": box_count * 10**12}
    sender = list(senders_on(cora, ship))[-1]["sender"]
    suggestion = call(cora, "GET", f"/consignments/{ship}/senders/{sender}")["suggestion"]

    # This splits every box, and has to work even though the sender is at the quota.
    approval = {"suggestion": suggestion["id"]}
    held = call(token, "POST", f"/consignments/{ship}/shipment/hold", approval)["held_boxes"]
    assert len(held) == box_count
    call(token, "DELETE", f"/boxes/{held[0]}", status=204)
    return token, suggestion["value_after"]


def follow_and_rebook(cora):
    """Doubles a full quota by following, books all that was held, and then splits it again."""
    token = call(None, "POST", "/join", {"name": "dan", "password": PASSWORD})["token"]
    ship = call(cora, "POST", "/consignments", {"name": "MV", "arrival": "2028-12-20"}, 201)["id"]
    for number in range(MAX_ITEMS // MAX_ITEMS_PER_BOX):
        box = largest_box(ship, number, MAX_ITEMS_PER_BOX)
        box["items"] = [dict(item, unit_value=0.001, set=None) for item in box["items"]]
        call(token, "POST", "/boxes", box, 201)

    path = f"/consignments/{ship}/shipment"

    def hold_all_but(quantity):
        limits = {"yearly_value": 10**9, "shipments_per_year": 3, "quantity_per_kind": quantity}
        call(cora, "PUT", "/limits/2028", limits)
        approval = {"suggestion": call(token, "GET", path)["suggestion"]["id"]}
        return call(token, "POST", f"{path}/hold", approval)["held_boxes"]

    booking = {"consignment": ship}
    for held in hold_all_but(1):
        call(token, "PATCH", f"/boxes/{held}", booking)

    refusal = call(token, "PATCH", f"/boxes/{hold_all_but(2)[0]}", booking, 409)
    assert refusal["error"] == "too_many_items"
    assert call(token, "GET", path)["value"] == 2 * MAX_ITEMS


def wait_at_the_end_of_a_long_year(cora):
    """Spreads a full quota over a ship for each box. Only the last two are over a limit."""
    token = call(None, "POST", "/join", {"name": "eva", "password": PASSWORD})["token"]
    limits = {"yearly_value": 10**9, "shipments_per_year": MAX_BOXES - 2, "quantity_per_kind": 10_000}
    call(cora, "PUT", "/limits/2029", limits)
    schedule = {"name": "MV", "arrival": "2029-12-20"}
    ships = [call(cora, "POST", "/consignments", schedule, 201)["id"] for _ in range(MAX_BOXES)]
    for number, ship in enumerate(ships):
        box = largest_box(ship, number, MAX_ITEMS // MAX_BOXES)
        box["items"] = [dict(item, unit_value=0.001) for item in box["items"]]
        call(token, "POST", "/boxes", box, 201)

    earlier, last = (f"/consignments/{ship}/shipment" for ship in ships[-2:])
    assert len(call(token, "GET", "/allowance/2029")["shipments"]) == MAX_BOXES
    waiting = call(token, "GET", last)
    assert waiting["suggestion"] is None and waiting["settle_first"] == ships[-2]

    approval = {"suggestion": call(token, "GET", earlier)["suggestion"]["id"]}
    assert call(token, "POST", f"{last}/hold", approval, 409)["error"] == "out_of_date"
    call(token, "POST", f"{earlier}/hold", approval)
    settled = call(token, "GET", last)
    assert settled["suggestion"] and settled["settle_first"] is None


def list_a_crowded_ship(cora):
    """Fills a page of senders, each with a full quota of kinds that are costly to compare."""
    ship = call(cora, "POST", "/consignments", {"name": "MV", "arrival": "2027-12-20"}, 201)["id"]
    names = [f"sender{number}" for number in range(SENDERS_PER_PAGE)]
    kinds = [str(number).rjust(40, "\N{MUSICAL SYMBOL EIGHTH NOTE}") for number in range(MAX_ITEMS)]
    items = [{"description": "x", "kind": kind, "quantity": 10_000, "unit_value": 1} for kind in kinds]
    box = {"recipient": "x", "currency": "PHP", "consignment": ship}
    for name in names:
        token = call(None, "POST", "/join", {"name": name, "password": PASSWORD})["token"]
        for at in range(0, MAX_ITEMS, MAX_ITEMS_PER_BOX):
            call(token, "POST", "/boxes", dict(box, items=items[at : at + MAX_ITEMS_PER_BOX]), 201)

    assert [sender["name"] for sender in senders_on(cora, ship)] == names


with Server() as server:
    cora = call(None, "POST", "/login", {"name": "cora", "password": PASSWORD})["token"]
    kinds = [{"kind": str(number), "quantity": 1} for number in range(1_900)]
    limits = {"yearly_value": 10**9, "shipments_per_year": 3, "quantity_per_kind": 9_999}
    call(cora, "PUT", "/limits/2027", dict(limits, kinds=kinds))
    call(cora, "PUT", "/rates/XXX", {"pesos": 1_000})
    ship = call(cora, "POST", "/consignments", {"name": "MV", "arrival": "2027-12-20"}, 201)["id"]
    senders = [
        fill_and_follow(cora, ship, "ana", MAX_ITEMS // MAX_ITEMS_PER_BOX, "too_many_items"),
        fill_and_follow(cora, ship, "ben", MAX_BOXES, "too_many_boxes"),
    ]

    server.kill_and_restart()
    for token, value in senders:
        shipment = call(token, "GET", f"/consignments/{ship}/shipment")
        assert shipment["within_limits"] and shipment["value"] == value

    follow_and_rebook(cora)
    wait_at_the_end_of_a_long_year(cora)
    list_a_crowded_ship(cora)
