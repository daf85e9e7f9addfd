#!/usr/bin/env python3
"""Plans and books the largest loose boxes that the quota allows, through the built server."""
from datetime import date

from driver import MAX_BOXES, MAX_ITEMS, MAX_ITEMS_PER_BOX, PASSWORD, Server, call, largest_box

# The built server reads the real clock, and a plan uses no ship that's overdue.
YEAR = date.today().year + 1


def fill_quota(name, box_count):
    """Returns the token of a new sender whose quota is full of loose boxes, with no sets."""
    token = call(None, "POST", "/join", {"name": name, "password": PASSWORD})["token"]
    for number in range(box_count):
        box = largest_box(None, number, MAX_ITEMS // box_count)
        box["items"] = [dict(item, unit_value=0.001, set=None) for item in box["items"]]
        call(token, "POST", "/boxes", box, 201)
    return token


def set_limits(cora, quantity):
    kinds = [{"kind": str(number), "quantity": 1} for number in range(1_900)]
    limits = {"yearly_value": 10**9, "shipments_per_year": MAX_BOXES, "quantity_per_kind": quantity}
    call(cora, "PUT", f"/limits/{YEAR}", dict(limits, kinds=kinds))


def plan_and_book(token, new_shipments, status=200):
    """Returns the plan, and the reply to booking it."""
    plan = call(token, "GET", f"/plan?new_shipments={new_shipments}")
    approval = {"plan": plan["id"], "new_shipments": new_shipments}
    return plan, call(token, "POST", "/plan/book", approval, status)


def plan_with_nothing_ready(token):
    """Marks each of a full quota's boxes as not ready, and then as ready again."""
    ids = {it["box"] for it in call(token, "GET", "/plan?new_shipments=0")["stay"]}
    for box in ids:
        call(token, "PATCH", f"/boxes/{box}", {"ready": False})

    plan = call(token, "GET", "/plan")
    assert plan["id"] is None and [it["reason"] for it in plan["stay"]] == ["not_ready"] * MAX_ITEMS
    for box in ids:
        call(token, "PATCH", f"/boxes/{box}", {"ready": True})


def book_in_halves(token, box_count, refusal):
    """Books half of each item, which makes exactly twice the quota, and then the rest."""
    assert len(plan_and_book(token, 1)[1]["booked_boxes"]) == box_count

    # One more piece would leave one more box, of one item.
    [rest] = call(token, "GET", "/boxes?limit=1")["items"]
    more = [dict(rest["items"][0], quantity=5_001)] + rest["items"][1:]
    call(token, "PATCH", f"/boxes/{rest['id']}", {"items": more})
    assert plan_and_book(token, 1, 409)[1]["error"] == refusal

    call(token, "PATCH", f"/boxes/{rest['id']}", {"items": rest["items"]})
    assert len(plan_and_book(token, 1)[1]["booked_boxes"]) == box_count


with Server() as server:
    cora = call(None, "POST", "/login", {"name": "cora", "password": PASSWORD})["token"]
    call(cora, "PUT", "/rates/XXX", {"pesos": 1_000})
    for _ in range(MAX_BOXES):
        call(cora, "POST", "/consignments", {"name": "MV", "arrival": f"{YEAR}-12-20"}, 201)
    ana, ben = fill_quota("ana", MAX_BOXES), fill_quota("ben", MAX_ITEMS // MAX_ITEMS_PER_BOX)

    # Every item is tried on every ship.
    set_limits(cora, 0)
    assert len(call(ana, "GET", "/plan")["stay"]) == MAX_ITEMS
    assert call(ana, "POST", "/plan/book", {"plan": "x"}, 409)["error"] == "out_of_date"

    # Every item is divided among all the ships. That plan is too long for one request's memory.
    set_limits(cora, 1)
    call(ana, "GET", "/plan", status=507)

    # Among nine, it still makes far more than twice the quota.
    set_limits(cora, 1_000)
    plan, refusal = plan_and_book(ana, 9, 409)
    assert len(plan["book"]) == 9 and refusal["error"] == "too_many_boxes"
    assert plan_and_book(ben, 2, 409)[1]["error"] == "too_many_items"

    set_limits(cora, 5_000)
    plan_with_nothing_ready(ben)
    book_in_halves(ana, MAX_BOXES, "too_many_boxes")
    book_in_halves(ben, MAX_ITEMS // MAX_ITEMS_PER_BOX, "too_many_items")

    server.kill_and_restart()
    used = call(ana, "GET", f"/allowance/{YEAR}")["used"]
    assert used == {"shipments": 2, "value": MAX_ITEMS * 10_000}
    assert call(ana, "GET", "/plan") == {"id": None, "book": [], "stay": [], "settle_first": None}
