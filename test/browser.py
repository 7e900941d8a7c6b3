# Has Chromium draw pictures, for the scripts beside this file. Importing this skips the script if
# Chromium isn't installed.
import json
import os
import re
import shutil
import subprocess
import sys
import urllib.parse
import xml.etree.ElementTree as xml

BROWSER = shutil.which("chromium") or shutil.which("chromium-browser")

if not BROWSER:
    with open(os.environ["SKIP_FILE"], "w") as file:
        file.write("Chromium isn't installed")
    sys.exit()

# Replaces the page with the pixels of each of the areas, picture by picture.
READ_PIXELS = """
onload = () => {
  document.body.textContent = JSON.stringify([...document.images].map((image, at) => {
    const canvas = new OffscreenCanvas(image.width, image.height).getContext("2d");
    canvas.drawImage(image, 0, 0, image.width, image.height);
    return areas[at].map(area => [...canvas.getImageData(...area).data]);
  }));
};
"""


def draw(pictures, areas):
    """Each picture has a list of areas, as (x, y, width, height). Returns the colors that are seen in
    each of those in the first frame, row by row."""
    page = ""
    for picture in pictures:
        _, _, width, height = xml.fromstring(picture).get("viewBox").split()
        source = "data:image/svg+xml," + urllib.parse.quote(picture)
        page += f'<img width="{width}" height="{height}" src="{source}">'
    with open("page.html", "w") as file:
        file.write(f"{page}<script>const areas = {json.dumps(areas)};{READ_PIXELS}</script>")

    flags = "--headless --no-sandbox --disable-gpu --disable-background-networking --dump-dom"
    arguments = [BROWSER, *flags.split(), "--user-data-dir=profile", os.path.abspath("page.html")]
    dom = subprocess.run(arguments, check=True, capture_output=True, text=True, timeout=150).stdout
    seen = json.loads(re.search("<body>(.*)</body>", dom)[1])
    return [[list(zip(rgba[::4], rgba[1::4], rgba[2::4])) for rgba in each] for each in seen]
