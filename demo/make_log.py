"""Prints a made-up log of eight refrigerators, to try the command on."""
import datetime
import math
import random
from dataclasses import dataclass

START = datetime.datetime(2026, 3, 1)


@dataclass
class Fridge:
    name: str
    time_constant: float  # in hours
    outages: tuple = ((12 * 24 + 18, 8), (40 * 24 + 20, 10))  # the first hour, and the length
    final_leak_factor: float = 1.0
    load: float = 0.0  # the heat capacity of stock that lags behind the air, over the cabinet's
    stuck_from_day: int = None

    def step(self, inside, stock, room, cooling, progress):
        """Returns the temperatures of the inside and the stock one minute later."""
        leak = (1 + (self.final_leak_factor - 1) * progress) / self.time_constant
        lag = (stock - inside) / 2
        inside += (leak * (room - inside) + self.load * lag - cooling) / 60
        return inside, stock - lag / 60

    def true_holdover(self, room):
        """Returns the minutes from the top of the thermostat's cycle to 8 degrees."""
        inside, stock, minutes = 5.5, 5.5, 0
        while inside <= 8:
            inside, stock = self.step(inside, stock, room, 0, 1)
            minutes += 1
        return minutes - 1

    def lines(self, days):
        rng = random.Random(self.name)
        inside, stock, warm_air, state = 4.5, 4.5, 0.0, "off"
        for minute in range(days * 1440):
            room = 24 - 4 * math.cos(math.tau * (minute - 180) / 1440)
            if any(first <= minute // 60 < first + hours for first, hours in self.outages):
                state = "outage"
            elif inside >= 5.5:
                state = "on"
            elif inside <= 3.5 or state == "outage":
                state = "off"

            if 8 * 60 <= minute % 1440 < 17 * 60 and rng.random() < 1 / 150:
                warm_air, inside = 4.0, inside + 0.2
                yield f"{self.name},{clock(minute)},,,,open"

            if minute % 10 == 0:
                sensed = inside + warm_air + rng.gauss(0, 0.04)
                if self.stuck_from_day is not None and minute >= self.stuck_from_day * 1440:
                    sensed = 4.4
                yield f"{self.name},{clock(minute)},{sensed:.1f},{room:.1f},{state},closed"

            cooling = 4.0 if state == "on" else 0.0
            inside, stock = self.step(inside, stock, room, cooling, minute / (days * 1440))
            warm_air *= 0.85


def clock(minute):
    return (START + datetime.timedelta(minutes=minute)).isoformat(" ", "minutes")


HEADER = "unit,time,inside_c,room_c,compressor,door"
FLEET = [
    Fridge("Gicumbi-1", 110),
    Fridge("Huye-1", 70),
    Fridge("Kirehe-1", 45, final_leak_factor=1.5),
    Fridge("Musanze-1", 60, outages=()),
    Fridge("Ngoma-1", 25, load=1.5),
    Fridge("Nyagatare-1", 18),
    Fridge("Rubavu-1", 50, stuck_from_day=54),
    Fridge("Rusizi-1", 80, outages=((30 * 24, 1),)),
]

if __name__ == "__main__":
    print(HEADER)
    for fridge in FLEET:
        print("\n".join(fridge.lines(56)))
