from pathlib import Path

Path("clean").mkdir(exist_ok=True)
for raw in Path("raw").glob("*.csv"):
    Path("clean", raw.name).write_text(",".join(raw.read_text().split()))
