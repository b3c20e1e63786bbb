"""Writes the pile that the README's times are for: 40 files, 1.5 GB and 350 fields.

Usage: python3 bench/make_pile.py FOLDER [SCALE], where a SCALE of 0.1 gives a tenth of the rows.
"""
import csv
import multiprocessing
import os
import random
import string
import sys
import uuid

folder = sys.argv[1]
scale = float(sys.argv[2]) if len(sys.argv) > 2 else 1
payments, contracts, suppliers = (int(rows * scale) for rows in (400_000, 200_000, 400_000))
catalogs = {"ramo": 48, "entidad": 32, "unidad": 1500, "partida": 800, "programa": 3000, "fuente": 30, "giro": 250}
words = """adquisición construcción rehabilitación mantenimiento servicio suministro de para del en
    equipo médico eléctrico vehículos papelería señalización carretera clínica región público
    técnica educación básica informático artículos México Michoacán Querétaro León""".split()


def rfc(rng):
    letters, check = rng.choices(string.ascii_uppercase, k=3), rng.choices(string.ascii_uppercase + string.digits, k=3)
    return f"{''.join(letters)}{rng.randrange(100):02}{rng.randint(1, 12):02}{rng.randint(1, 28):02}{''.join(check)}"


def company(rng, number):
    return f"{' '.join(rng.choices(words, k=2)).upper()} {number}, S.A. DE C.V."


def code(catalog, number):
    return str(number + 1).zfill(len(str(catalogs[catalog])) + 1)


def contract(year, number):
    return f"CT-{year}-{number:07}"


def date(rng, year, first_month=1, last_month=12):
    return f"{year}-{rng.randint(first_month, last_month):02}-{rng.randint(1, 28):02}"


def amount(rng):
    return f"{rng.randrange(100, 500_000_000) / 100:.2f}"


seeded = random.Random(0)
register = list({rfc(seeded): company(seeded, number) for number in range(suppliers)}.items())


def payment_rows(rng, year, quarter):
    yield "fila id_pago contrato rfc ramo unidad partida programa fecha importe nota".split()
    for row in range(payments):
        luck = rng.random()
        yield [
            row + 1,
            uuid.UUID(int=rng.getrandbits(128), version=4),
            contract(rng.randint(year - 2, year), rng.randrange(contracts)),
            "" if luck < 0.01 else rfc(rng) if luck < 0.02 else rng.choice(register)[0],
            *(code(name, rng.randrange(catalogs[name])) for name in ("ramo", "unidad", "partida", "programa")),
            date(rng, year, 3 * quarter - 2, 3 * quarter),
            amount(rng),
            " ".join(rng.choices(words, k=rng.randint(2, 5))) if rng.random() < 0.1 else "",
        ]


def contract_rows(rng, year):
    yield "fila código rfc razón_social título fecha importe".split()
    for row in range(contracts):
        title = " ".join(rng.choices(words, k=9)).capitalize()
        yield [row + 1, contract(year, row), *rng.choice(register), title, date(rng, year), amount(rng)]


def supplier_rows(rng):
    yield "fila rfc razón_social entidad giro código_postal alta estrato domicilio".split()
    for row, supplier in enumerate(register):
        codes = (code(name, rng.randrange(catalogs[name])) for name in ("entidad", "giro"))
        size, street = rng.choice(["Micro", "Pequeña", "Mediana"]), f"Calle {rng.choice(words)} {rng.randrange(999)}"
        yield [row + 1, *supplier, *codes, f"{rng.randrange(99_999):05}", date(rng, rng.randint(2000, 2024)), size, street]


def catalog_rows(rng, name):
    yield ["clave", "descripción", "vigente"]
    for number in range(catalogs[name]):
        yield [code(name, number), f"{' '.join(rng.choices(words, k=3))} {number}", rng.choice(["Sí", "No"])]


def save(number, name, rows, *arguments):
    encoding = "cp1252" if number % 3 == 0 else "utf-8"
    with open(f"{folder}/{name}.csv", "w", newline="", encoding=encoding) as file:
        writer = csv.writer(file, delimiter=",;\t|"[number % 4], lineterminator="\r\n" if number % 3 == 0 else "\n")
        writer.writerows(rows(random.Random(number), *arguments))


files = [(f"pagos_{year}_t{q}", payment_rows, year, q) for year in range(2019, 2025) for q in range(1, 5)]
files += [(f"contratos_{year}", contract_rows, year) for year in range(2017, 2025)]
files += [("proveedores", supplier_rows)] + [(f"cat_{name}", catalog_rows, name) for name in catalogs]
os.makedirs(folder)
with multiprocessing.get_context("fork").Pool() as pool:
    pool.starmap(save, [(number, *file) for number, file in enumerate(files, 1)], 1)
