# For scripts to source. It starts the demo feed on $PORT, and stops it when the script ends.
mkfifo ready
python3 "$(dirname "$0")/demo_feed.py" "$PORT" > ready &
feed=$!
trap 'kill "$feed"' EXIT
read -r _ < ready
export FEED_URL="http://127.0.0.1:$PORT" FEED_TOKEN=demo
