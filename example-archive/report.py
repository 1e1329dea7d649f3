from pathlib import Path

with open("report.txt", "w") as out:
    for table in sorted(Path("por").glob("*.csv")):
        print(table.stem, *table.read_text().split(), file=out)
